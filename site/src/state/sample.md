# Ada Rae
Also called: [Ada] [Miss Rae]

Nineteen in the winter of 1884, and the only person on [Skarra] who can keep [the light] turning. She has done it in secret since her father's eyes began to fail, and each dawn she writes up the [keeper's log] in his hand.

She isn't brave, she is thorough. On the night of the wreck she rang the fog bell for eleven hours, and she still counts under her breath when a room goes quiet.

What does she want? Not to leave, whatever Isobel Muir believes. She wants [Inspector Crane] to read the page and know who wrote it, and that's the one thing that would ruin them. See [The last chapter].

# Magnus Rae

Principal keeper for twenty-six years. He is going blind, and has learned the tower by touch so that nobody will notice. He calls [Ada] his assistant only when they're alone.

He still climbs to the lantern room at dusk, and stands facing the wrong way.

# Inspector Crane
Also called: [Crane]

Sent by the [Lighthouse Board] after the [wreck of the Marigold]. He's a fair man, which is the trouble. He notices that [Miss Rae] has paraffin burns on her left hand, and says nothing for three chapters.

He is seasick on the mail boat, both ways.

# Isobel Muir

The schoolmistress at [Port Ellin]. She sends books out on the [mail boat], with questions for [Ada Rae] penciled in the margins. She taught her to write, so she'd know the handwriting anywhere.

# Tam Rae

The brother, who should have been the assistant keeper. He shipped as a deckhand instead, and nobody on [Skarra] knew which ship until the [crew list] came.

# Skarra

Forty acres of rock and sheep, nine miles out from [Port Ellin]. There are no trees. To the north lie [The Teeth], and from November to March the [mail boat] lands when it can.

# The light

One white flash every thirty seconds, seen for eighteen miles. It's made of three things that can each go wrong: a [paraffin] flame, the [Fresnel lens] and the [clockwork].

# Keeper's log

A ruled book in which the [Lighthouse Board] expects the weather, the oil burned and nothing else. The entry for the ninth of January is the only one where [Ada Rae] forgot to disguise her [handwriting].

Open each chapter with a line from it? See [Structure].

# Handwriting

[Magnus Rae] crosses his sevens and his daughter doesn't. The whole plot hangs on one seven in the [keeper's log].

# Fog

It comes in from the east in a few minutes, on the mildest days. [The light] is useless in it, and the keepers fall back on the [fog bell].

# Haar

The east coast word for a cold sea fog. [Magnus Rae] would say haar, and Inspector Crane never would.

This is the same note as [Fog], really. Merge them.

# Fog bell

Half a ton of bronze, struck twice a minute by its own [clockwork]. When the cable parted, [Ada Rae] swung the hammer by hand. In [haar] the sound seems to come from everywhere at once.

# Clockwork

A weight sinks down the middle of the tower and turns the [Fresnel lens]. It has to be wound every forty minutes, so nobody in this book has slept properly for years.

# Fresnel lens

A beehive of a thousand prisms, twice the height of a man. By day the curtains of the [lantern room] are drawn, or it would gather the sun and start a fire.

It makes no light of its own. Use that for [Being seen].

# Lantern room

A hundred and twelve steps up. It smells of brass polish and paraffin, and on still nights the [storm petrels] come to the glass like moths.

# Paraffin

It's landed once a year and counted by the gill. The stores are two gallons over what the keeper's log says they should be, so on some night the lamp wasn't lit. Or was it turned low?

# The Teeth
Also called: [The reef]

A reef that shows at half tide, a mile north of [Skarra]. The [tides] set straight onto it for three hours in every twelve.

# Tides

The flood runs north at five knots. Check the almanac for January 1884, since the [wreck of the Marigold] needs a spring tide and no moon.

# Wreck of the Marigold
Also called: [The wreck]

A barque with a cargo of slate, lost on [The Teeth] in thick [fog]. Fourteen aboard, and one survivor. [The mate] swears that he heard no bell.

# The mate

He's lying, but he doesn't know it. Sound skips over the water in a [haar], and leaves a ring of silence a mile wide. Read more on [Acoustic shadows].

# Crew list

It arrives six weeks after the wreck of the Marigold, folded inside a seed catalog. [Tam Rae] is the eleventh name.

# Lighthouse Board

Twelve gentlemen in the capital who have never been wet. Their rules forbid a woman to touch the apparatus, though they require her to clean it.

# Mail boat

Every second Thursday, weather allowing. It's the clock of the novel, and each landing brings one piece of bad news from [Port Ellin].

# Port Ellin

Two churches, one inn and a herring fleet. Everyone there sets their evening by the light, and nobody has ever asked who lights it. [The inquiry] sits in the schoolroom.

# The inquiry

Three days in April. [Inspector Crane] can clear the station only by proving that the bell was rung, and so by saying who rang it. Miss Rae isn't called, and Crane sees to that.

# Being seen

The theme, if anyone asks. A lighthouse exists to be looked at, and says only keep away. Magnus Rae can't see, and Ada Rae mustn't be seen.

# Structure

Twelve chapters, one for each landing of the [mail boat]. Hold back the night of the wreck until [the inquiry], and tell it once, plainly. Then [The last chapter].

# Storm petrels

They weigh as much as a letter, and nest in the walls on [Skarra]. Sailors took them for the souls of the drowned.

# Words to use

Skerry, smirr, gloaming, spindrift, wrack. No more than one to a page.

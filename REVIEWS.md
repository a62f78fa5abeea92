# Reviews

## 2027-01-08, of cc5d5b8

This looked where the review below didn't. It found four bugs, none of which loses any text, and
three things for the owner to decide. The code is the same, so that review's findings are still open.

### The bugs, worst first

1. **A suggestion changes the order of the words in a Hebrew or Arabic line.**
   - **Input.** Have the notes דן (Dan) and Log. Open Log, whose text is this ("Dan saw Ruth"):

         דן ראה את רות

   - **The right answer** is the words as she typed them, with the first marked in yellow. Marking a
     name mustn't change what a sentence says.
   - **What it did.** The first word is drawn at the far left, so it's read last: "saw Ruth Dan". A
     name that ends the line is read first. Arabic does the same. The order is right once the name
     is linked or dismissed, and a name in the middle of a line stays in its place.
2. **A backlink loses the start of its sentence if the link follows "e.g." or "p.m."**
   - **Input.** Have Fog, and Log ("Bad weather, e.g. [fog], stops the boat."). Open Fog.
   - **The right answer** is the whole sentence, since SPEC.md says that backlinks are "the sentences
     elsewhere that cite it". The page does quote all of it while "fog" has no brackets.
   - **What it did.** The card says "fog, stops the boat." So too "At 5 p.m. [Ada] lit the lamp."
     gives "Ada lit the lamp.", and "She met Lt. [Ada] on the pier." gives "Ada on the pier."
3. **Picking a title inside `[[two pairs]]` leaves the caret between the closing brackets.**
   - **Input.** Have Fog, Reef and Log ("In [[Fog]]."). Edit Log, rub out "Fog", type "Re", press
     Enter to pick Reef, and type " at dawn".
   - **The right answer** is "In [[Reef]] at dawn." README.md says that two pairs work too, and with
     one pair the caret goes after the link.
   - **What it did.** The text is "In [[Reef] at dawn].", which reads "In [Reef at dawn]."
4. **Some kinds of apostrophe make a different title.**
   - **Input.** Have Мар'яна, and Log ("[Марʼяна]"), which has U+02BC, an apostrophe that's used in
     Ukrainian. Or have Summer of '69, and Log ("[Summer of ‘69]"), which has U+2018, as smart quotes
     write it after a space.
   - **The right answer** is a link to the note. README.md says that titles ignore "the kind of
     apostrophe".
   - **What it did.** Each link leads to an unwritten page, and neither spelling is suggested without
     its brackets. New note offers to begin a second Марʼяна. With U+2019 the link works.

### For the owner to decide

1. **Should a long trail push the note down the page?** It wraps, with no limit, and each click
   returns to its top. On a phone of 390 by 800, 28 steps through the sample leave just the title and
   part of one line in sight. Clear trail is the only cure.
2. **Should a search say that it has more than it shows?** A word that's in 130 notes finds eight,
   with no count and no way to the rest. The filter in All notes only looks at titles and first
   sentences, and not at other names.
3. **Is Loose ends fast enough when many titles begin "The"?** Opening it, and each Link or Dismiss
   there, takes 0.5 s with 800 short notes and a novel of 90,000 words. It takes 2.4 s if a quarter
   of those titles begin "The". With 2,000 short notes it's 8 s, or about 50 s if they all begin so.

### What was tried

All of it was on the released page in Chromium, with real keys and clicks. Nothing panicked.

- **The editor:** 24 ways of picking a title, as after an emoji, inside other brackets and beside a
  box, and the field's height with long words and tabs.
- **The keys:** on loading, after following a link, on a box and behind an open dialog. Double clicks
  on Link and Dismiss.
- **The other screens:** sorting and filtering All notes, a click on the map, beginning a first note
  from each screen, dark mode and a phone's width.
- **The trail:** Back after clearing it, Undo and Redo through a new note, a rename, a merge and a
  delete, and 241 steps.
- **Storage:** reloading, closing the tab and killing the browser just after typing; storage that
  won't open; and two tabs typing in different notes at once. No text was lost. Forcing the tab shut
  in the instant after a rename of 800 links lost the rename, and left none of it half done.
- **Text and files:** right-to-left scripts, abbreviations, searches with odd spaces and accents,
  front matter, UTF-16, control characters, and one heading in two files.
- **Size:** importing 2,000 notes twice, their map and table, and previewing a rename of 1,050 links
  in long paragraphs. None of those took over 2 s.

## 2027-01-08, of 0f9cff0

One small bug, and four things for the owner to decide. Nothing was wrong in the tasks or the two
new counts.

### The bug: a title is suggested inside a web address that begins "www."

- **Input.** Have Fog, and Sources ("See www.example.org/weather/fog and
  https://example.org/weather/fog"). Open Sources.
- **The right answer** is no suggestion. README.md says that mentions are "outside links and web
  addresses", and both of those are web addresses.
- **What it did.** It suggests the "fog" in the first address. Taking that, and then renaming Fog to
  Sea mist, leaves "www.example.org/weather/[Sea mist]", so the address is lost.

### For the owner to decide

1. **Should a late save be able to take back half of a rename?** Have Fog ("- [ ] Look") and Log
   ("In [Fog].") in two tabs. Tick the box in the second while storage is full. Once there's room,
   rename Fog to Mist in the first, and then write in some other note in the second. The note is
   called Fog again, but Log says "In [Mist].", so every link by its title leads to an unwritten
   page. README.md's limit only says that the unsaved writing keeps its old link. In the same way,
   if two tabs tick different boxes in one note at the same moment, one tick is lost.
2. **Should Edit keep her place in a long note?** Clicking Edit at the foot of a 1,500-word chapter,
   where her to-do list is, scrolls to the top. The caret is at the end, out of sight, and the first
   key scrolls back.
3. **Should Ctrl+Z in the editor take back a title that was picked after `[`?** It undoes the typing
   since then, and then does nothing. The Undo button takes back the whole spell of writing.
4. **Should an empty file be imported?** An empty Reef.md among other files adds no note, and nothing
   says so. The dialog says that a file without a heading "is named after itself".

### What was tried

All but the last were on the built page in Chromium.

- **Tasks:** tabs, indents, empty tasks and near misses; typing a box; clicks, double clicks and
  Space; Undo, Redo, 55 ticks against the limit of 50, and reloads; renaming a note to "X" and back;
  searching for boxes; and the jump to the mentions, at desktop and phone widths.
- **Odd text:** titles with `%`, `#`, `/` and `..`; Greek, ß, ligatures and invisible characters; and
  Japanese through an input method.
- **Files:** a byte-order mark, CR and CRLF, one that isn't UTF-8 among good ones, the same one
  twice, emptying the notebook and restoring it, and an old export after a tick.
- **Two tabs:** one that was frozen or reached by Back, and a save that fails and is tried again.
- **Size:** 30 chapters of 3,000 words with 300 short notes, one note of 90,000 words, and 800
  backlink cards. No step took over about 2 s. Typing was slowest, at 1 s a key, in a note that has
  500 titles on one line.
- **30,000 random texts** of brackets, boxes and odd spaces, through the rules for quoting, searching,
  linking, ticking, renaming, exporting and importing. None panicked, or lost a link, a box or text.

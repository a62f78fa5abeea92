# Notes That Link Back

This is a notebook for a writer who has hundreds of short notes and keeps forgetting how they
connect. One note lies in the middle of the desk. On its right are the notes that it links to, and
on its left are its *backlinks*, the sentences elsewhere that link to it. The notebook suggests
links that you've missed, and keeps them all working when you rename or merge notes.

It runs in the browser with no server, and keeps your notes there. It's written in Stet, whose pages
are experimental, and has only been tried in Chromium.

## Getting started

Run this in the project's folder, and open http://127.0.0.1:8080. It needs Node 22.15 or later.

    stet run --watch

1. **Clear the sample** that a first visit opens. Click *Start your own notebook*, and then *Delete
   all notes*.
2. **Write a note.** Click *New note*, type `Fog` and press Enter. Write `It rolls in at dusk.` and
   click *Done*.
3. **Link to it from a second note.** In the same way, begin a note called `Log`, and write this:

       We rowed out in [Fog]. By noon the fog had lifted.

   When you click *Done*, the first "Fog" is a link. The second is marked in yellow, as a
   suggestion.
4. **See the backlink.** Click the link. Fog opens, and a card on its left quotes Log: "We rowed out
   in Fog."
5. **Take the suggestion.** It's just below that card, under "Mentioned without a link". Click
   *Link*, and Fog has two backlinks.
6. **Rename the note.** Click *Rename*, type `Mist` and press Enter. Log's text is now this:

       We rowed out in [Mist]. By noon the [Mist] had lifted.

Each note that you visit joins the *trail* along the top, where a click takes you back to it. *Map*
draws the whole notebook with your trail across it, *All notes* is a table, and *Loose ends* gathers
what's unlinked, unwritten or unconnected. The *⋯* menu imports and exports Markdown, and `?` lists
the keys.

## Rules and limits

The owner has settled these limits, apart from the very last.

### Names

A note has a title, and you can add or remove other names under it, at *Also called*. Both kinds are
*names*, and follow the same rules.

- No name belongs to two notes, or to one note twice. A name can't hold a bracket or a line break.
- Names ignore case, outer spaces and the difference between ' and ’. Accents and any other kind of
  apostrophe count. Turkish capitals have no rule of their own, so "IŞIK" isn't "Işık".
- Inside a name, any run of spaces, tabs or no-break spaces (U+00A0, U+2007 and U+202F) counts as
  one space. If two saved notes thereby share a title, one gets a number, and links with either
  spacing lead to the other.
- Adding or removing a name is one Undo step, and first says how many links it affects. It changes
  no text or date. Adding one is refused just when a note has it.
- Cards, the trail, the map and the lists show a note by its title.

### Links and backlinks

- Anything in brackets on one line is a link, even `[sic]`, unless it's blank or a task's box.
  `[[Two pairs]]` work too. Markdown isn't understood, and its formatting isn't drawn.
- A link by any of a note's names leads to it, reads as it was typed and has one backlink. If no
  note has the name, the link leads to a blank page that has its backlinks.
- Names are offered as you type after `[`. If you pick one inside an existing `[[link]]`, the caret
  stays between its closing brackets. Ctrl+Z in the editor stops at a name that you picked.
- Each note that links here has one card, which quotes a sentence for each of its links.
- A link's brackets make no difference to where a sentence begins. An abbreviation such as "Lt." may
  cut one short. The last full stop of dotted letters, such as "e.g." or "p.m.", never ends one,
  even if a card then quotes two.
- Only the first eight backlink cards have a thread to the note, and any other has one while you
  point at it. With more than eight, the top of the margin counts any mentions without a link, and
  leads to them.

### Suggestions

A name that appears without brackets is a *mention*, and is marked in yellow. Link it with a click,
Enter or Space, which adds only brackets, or dismiss it. Marking it never changes the words or their
order, even in Hebrew or Arabic. It's listed under "Could link to" in its own note, and under
"Mentioned without a link" in the note that it names.

- Mentions are whole words outside links, so "Don's" mentions Don, but "don't" doesn't. In Chinese,
  Japanese and Thai they may begin at any character. They never split a character from its accents,
  a joined emoji, an emoji from its skin tone, or a flag.
- Where two names overlap, the one with more characters is suggested, and é is one character however
  it was typed. A tie goes to the mention that begins first, and then to the one that covers more.
- A name that loses an overlap still hides a shorter one that it overlaps. So do the note's own
  names and dismissed ones, which are never suggested. Nothing else keeps a mention from being
  suggested.
- No part of an address is a mention, though a name that's the whole of one is found. A web address
  begins "http://", "https://" or "www.", in any capitals, and ends at a space or a link. So Fog is
  suggested in a bare "fog.com".
- An e-mail address is a name, "@" and a domain with a dot inside it. It ends at a sign that it
  can't have, such as a comma, or where its letters change to or from Chinese, Japanese or Thai.
- A dismissal hides one name in one note, and changes nothing else. It ends when the name leaves the
  notebook, so a name that comes back is suggested again.
- A rename ends the dismissals of just the names that the note gains or loses. A merged note has the
  dismissals of both notes, apart from those of their own names.

### Renaming, merging and deleting

- A rename is refused only if another note has that name, and any two notes can be merged. A link
  that led to a note still leads to it, or to the one that it was merged into.
- Links by the old title are rewritten just as the new one is spelled, so `[fog]` becomes `[Mist]`.
  That includes the label in `[fog](https://…)` and a `[fog]` inside a web address, but not
  `[[Fog|mist]]`. Links by other names keep their words, and no other text changes.
- A preview first shows the lines that will change. It counts both kinds of link, and any links to
  an unwritten title that the note will gain.
- It also counts the old title's mentions, which are left for you to reword. The note's own and the
  dismissed ones count, but not those that lose to an overlapping name.
- A renamed note keeps its other names, and a merged note has those of both. A name that becomes the
  title leaves that list. You can keep the old title as another name, unless it's only respelled.
  Swapping the notes in a merge leaves this choice as you set it.
- A merge keeps both texts whole, with a blank line between them unless one is empty. No link is
  made or broken where they meet. Links between the two notes become links from the note to itself,
  and have backlinks too.
- Deleting a note changes no other text, and leaves a blank page that has its backlinks.

### Tasks

A *task* is a line that begins, after any spaces or tabs, with `-` or `*`, one space, and `[ ]`,
`[x]` or `[X]`, followed by a space or the line's end.

- A tick box stands in place of the bullet and brackets, at the same indent, and a ticked task's
  words are dimmed. A card shows ☐ or ☑. The editor and the lines of a preview show what was typed.
- A click or Space ticks or unticks a box, by writing `x` or a space in it. That changes the note's
  date and no other text, and is one saved Undo step.
- A box is ticked just when its text says so, also after a reload, a rename, a merge, an export and
  an import.
- A box isn't a link or a mention, and no names are offered inside one. The rest of its line has
  links and suggestions as usual.
- A link never turns into a box. Just where it would, it gets two pairs of brackets, so renaming Tam
  to "x" makes `- [Tam] rows` into `- [[x]] rows`. That also goes for "X", and for a merge, an
  import, a suggestion that you take and a name that you pick. The second pair stays after a later
  rename.

### Finding your way

- The trail is one row that scrolls sideways, and keeps the present step in sight. A step follows
  its note through renames and merges, so the trail may show a note twice, as after a merge or once
  it has taken an unwritten name.
- Click a step, or press Back, to retrace the trail. The steps ahead stay unless you then go another
  way. Back follows the browser's history, so it can reach a note that has left the trail, and that
  counts as going another way.
- A search shows eight notes at most, and doesn't say if there are more. It ignores brackets and
  boxes unless you type a bracket, as in `[ ]`.
- A search shows a note once, with the name that matches best, but after `[` each name is a choice
  of its own. A title comes before another name that matches as well.
- The filter in All notes only looks at titles and first sentences, and not at other names.
- Edit scrolls a long note to its top.
- Loose ends slows down when hundreds of titles share a first word, and typing slows down in a note
  that has hundreds of titles on one line.

### Importing and exporting

An export, imported into an empty notebook, gives back every name and text, but no dates or
dismissals. In a file, a line such as `# Ada Rae` begins a note. Its other names go on the next
line, as in `Also called: [Ada] [Miss Rae]`.

- A `# ` line begins a note even in a block of code, but not if it has brackets. An "Also called:"
  line that has anything but names in brackets is text.
- Text above a file's first heading is a note that's named after the file, and gets a number if a
  heading has that title too. An empty file is skipped without a word.
- Files that you choose together are one import. In them, a name belongs to the first heading that
  has it, or else to the first file that's called that, or else to the first note that lists it. A
  note that they have twice is added once, with the names of both copies.
- An import changes no note that's there, and fails only if a random id that it chose is in use. If
  a title is already a name, the new note gets the first number that's free in both the notebook and
  the files. The new notes' links follow it, as in `[Fog (2)]`.
- An other name is left off if another note has it, here or in the files. A new link by a name that
  its note ends up without is written as that note's title.
- The import says how many names it left off the notes that it added. A name that a note repeats, or
  that's its own title, doesn't count.
- A note that's there already isn't added again. It gains no names, and its links stay as they are.
  It may differ from the file by such numbers, and by links that are written as their notes' titles.
- Any number from 2 up counts for that. So "Dune" isn't added if you have a "Dune (1984)" with the
  same text, and the new notes' links follow it there. But a note that's the files' "Fog (2)" isn't
  taken for their "Fog" too.
- On a link, a number only counts if that title is in the import. So importing Boat.md again without
  Fog.md adds a second Boat, if the first now says `[Fog (2)]`.

### Saving, Undo and the sample

- Writing in a note changes only its text and its date. Each change is saved as you make it. Forcing
  the tab shut in the instant after one can lose it, but leaves none of it half done.
- Notes that an earlier version saved still open, with their dismissals. A blank title becomes
  "Untitled".
- Undo takes back the last 50 changes, until you reload or another tab changes the notes.
- The sample's notice stays until you have a note of your own, even if you've written in the sample.
  Its button deletes what you wrote there, after asking.

### Several tabs

Tabs share one notebook, and any of them may write. A change that can't be saved, as when storage is
full, waits in its tab. It goes out with that tab's next save, which is then a *late save*.

- If two tabs change one note, the later save wins for its text. So **a late save can drop text that
  another tab has merged into that note.** It can also take back a tick or a rewritten link, and
  writing that wasn't saved when another tab renamed a note may keep the old link.
- A late save keeps the names that another tab has saved for the note, apart from any that it
  changed itself. Those changes stand, but it never takes a name that has since gone to a different
  note.
- A waiting note that another tab has deleted or merged away comes back with its text. It gets a
  number if its title has gone to another note.
- A tab takes a moment to hear of another's save, and the browser has no lock. In that moment the
  later save wins whole, title included, and one of two ticks in a note can be lost.
- If two tabs give out one name at once, a note that has it as its title keeps it, or else one of
  the two does. If both have it as their title, one gets a number. That's the one whose save had to
  wait, if either did.
- A delete is called off if another tab changes what it would delete while the question is open. The
  page also checks that a suggestion or a box is still there before it takes or ticks it.
- If you delete a note while storage is full, another tab may show it until that tab is reloaded.

## What is proved, and what is only tested

A proof covers every input, and a test covers only those that it tries. The six rules in bold must
always hold. The exact claims are in the files that are named, in site/src/rules.

**Renaming or merging a note updates every link to it, and changes no other text.**

- *Proved:* the rule itself, that each link follows its note, the names, texts and dismissals that
  result, and that the preview has just the lines that will change (notebook.stet, body.stet,
  preview.stet).
- *Only tested:* the preview's order, that it repeats no line, its count of links by other names,
  finding and adding up the old title's mentions, and that other names keep their spelling.

**Every link has exactly one matching backlink.**

- *Proved:* the rule itself, which brackets are links, that no name belongs to two notes, and that
  the left margin is given one quotation for each link (body.stet, notebook.stet, backlinks.stet,
  connections.stet).
- *Only tested:* cutting out the sentence to quote, the order of cards and quotations, and the
  "Links to" cards.

**Where two names overlap in a sentence, the longer one is suggested.**

- *Proved:* the rule for the mentions that are found, that a suggestion spells a name of its note,
  that taking it adds only brackets, and that whatever is under "Mentioned without a link" is also
  under "Could link to" (overlaps.stet, suggestions.stet, connections.stet).
- *Only tested:* finding the mentions, counting a name's length, and that "Mentioned without a link"
  misses no note.

**A tick changes one character, and a box is ticked just when its text says so.**

- *Proved:* the rule itself, that every box is found and nothing else is, and that a tick makes or
  loses no box (tasks.stet, notebook.stet).
- *Only tested:* drawing and quoting tasks, ticking the box that's pressed, that a tick leaves the
  links alone, and that boxes last through a rename, a merge, an export and an import.

**An import changes no note that was there, and repeating it adds nothing.**

- *Proved:* the rule itself, that each note which was read arrives, which other names it gets, and
  where its links lead (importing.stet).
- *Only tested:* cutting files into notes and names, choosing and recognizing numbers, adding a
  repeated note once, counting the names left off, and that an export comes back whole.

**Saving a note's text never takes back a rename that another tab had already saved,** except in the
moment before this tab hears of it.

- *Proved:* the names that a late save gives a note, once it's told what the other tab saved
  (late_save.stet).
- *Only tested:* reading what the other tab saved, keeping track of what's waiting, and bringing
  back a note that was deleted or merged away.

These are proved too. Writing changes only a note's text and date, and dismissing only its
dismissals. Adding or removing a name, or deleting a note, changes nothing else but the dismissals
of names that go. If the saved notes load, each is back as it was saved, but for a blank title or a
name that two share. A move along the trail ends on a step for the right note, and keeps the way
back.

Everything else is only tested. That includes that saved notes do load, which note keeps a shared
name, and which note a step of the trail stands for. It also includes what each button calls, what
each screen shows, the browser's storage, Undo, search and the map.

Every proof has three gaps. It's about the notes in one tab, unless it says otherwise. It relies on
`fold` in title.stet to say which spellings are one name, and that's only tested. And it says
nothing of a call that panics or never ends.

## Working on the code

    stet test           # some of the tests need Chromium
    stet prove
    stet release        # writes site/dist, which works in any folder of any static host

In site/src, rules/ has the rules and their proofs, with no vars or views. state/ holds the open
notebook, changes it and saves it, and views/ draws it. helpers.tests has the steps that the page's
tests share, and app.tests follows the example above.

A spec function or a slow model may look like a copy of the code that it checks. Keep the two apart,
or one slip will change both.

- rules/plain.tests has slow versions of the rules for links, suggestions and tasks. The rules are
  compared with them on drawn texts, which have accents, Japanese, emoji, boxes, addresses and odd
  spaces.
- rules/sentences.tests compares drawn sentences with and without their brackets, and
  rules/importing.tests checks drawn imports whose names clash, and exports each result.
- state/library.tests takes the page through twelve drawn runs of 32 changes, and then reads back
  every name, text, box, backlink and suggestion.
- state/late_saves.tests, state/dialogs.tests and views/names.tests have two tabs act at once, and
  views/sheet.tests measures lines that mix Hebrew, Arabic and English.
- The largest notebook that's tested has 805 notes, and the longest note has 3,000 lines.

The page uses Stet's look, icons, dialog, toasts, menus, tooltips, shortcuts, combobox,
relative_time and uploads, and extra/data_table, diff_view, zoomable and undo. It leaves out these
parts:

- It doesn't use combobox's `MultiSelect` for other names, since each is added or removed only after
  a warning about its links, and there are no options to pick from.
- It doesn't use tabs, since the four screens are links with addresses, which Back has to follow.
- It doesn't use extra/panes, since the three columns scroll as one page with threads between them,
  and stack on a phone.
- It doesn't use extra/code_view's `CodeField`, since notes are prose, and should wrap and look the
  same whether they're being read or written.

# Notes That Link Back

A notebook for someone with hundreds of short notes who keeps forgetting how they connect. One note
lies in the middle of the desk. On its left are the sentences elsewhere that cite it, and on its
right are the notes that it cites. It runs in the browser with no server, and keeps your notes there.

It's written in Stet, whose pages are experimental. It has only been tried in Chromium.

    stet run --watch    # serves it at http://127.0.0.1:8080, and needs Node 22.15 or later
    stet test           # some of the tests need Chromium
    stet prove
    stet release        # writes site/dist, which works in any folder of any static host

## Limits

The owner has settled these.

- **Any number from 2 up makes an imported note one that's there already.** So "Dune" isn't added if
  she has a "Dune (1984)" with the same text, and the new notes' links follow it there. On a link, a
  number only counts if that title is in the import. So importing Boat.md again without Fog.md adds a
  second Boat, if the first now says `[Fog (2)]`.
- **Markdown isn't understood.** Renaming Fog rewrites the label in `[fog](https://…)`, and a `[fog]`
  inside a web address, but not `[[Fog|mist]]`. In an import, a `# ` line in a block of code begins a
  note, and a heading that has brackets doesn't.
- **A bare "fog.com" is prose,** so Fog is suggested there. A web address has to begin "http://",
  "https://" or "www.", in any capitals.
- **An abbreviation such as "Lt." may cut a quoted sentence short.** The last full stop of dotted
  letters, such as "e.g." or "p.m.", never ends one, even if a card then quotes two. A link's brackets
  make no difference to whether a sentence begins there.
- **Turkish capitals have no rule of their own,** so "IŞIK" isn't "Işık".
- **Several tabs may write.** If one renames a note while another has writing that isn't saved yet,
  as when storage is full, that writing may keep the old link.
- **The sample's notice stays** until she has a note of her own, even if she has written in the
  sample. Its button deletes what she wrote, after asking.
- **Back follows the browser's history,** so it can reach a note that has left the trail. That counts
  as going another way, and drops the steps ahead.
- **Anything in brackets on one line is a link** unless it's blank or a task's box, even `[sic]`.
- **A rewritten link is spelled just as the new title is,** so `[fog]` becomes `[Mist]`.
- **A tie between overlapping titles** goes to the mention that begins first, and then to the one
  that covers more.
- **The trail may show a note twice,** as after a merge, or once it has taken an unwritten name.
- **Only ' and ’ count as one apostrophe.**
- **Picking a title** inside an existing `[[link]]` leaves the caret between its closing brackets, and
  Ctrl+Z stops at a picked title.
- **Edit scrolls a long note to its top.**
- **A search shows eight notes at most.**
- **An import skips an empty file.**
- **Loose ends slows down** when hundreds of titles share a first word.

## Using it

A first visit opens a sample notebook. **Start your own notebook** clears it.

- **Link** by typing a title in `[brackets]`. Titles are offered as you type. `[[Two pairs]]` work too.
- **Follow** a link or a card, and the trail grows. Click a step, or press Back, to retrace it. A
  long trail is one row that scrolls sideways, and keeps the present step in sight.
- **Also called**, under a note's title, is where to add and remove its other names.
- **A name without brackets** is marked in yellow. Link it with a click, Enter or Space, or dismiss
  it. Marking it never changes the words or their order, even in Hebrew or Arabic.
- **Tick off** a line that begins `- [ ]`, with a click or with Space.
- **Rename** or **Merge** a note. Each first shows the lines whose links will change.
- **Map** draws the whole notebook with your trail across it, **All notes** is a table, and
  **Loose ends** gathers what's unlinked, unwritten or unconnected.
- **Undo** takes back the last 50 changes, until you reload or another tab changes the notes.
- The **⋯** menu imports and exports Markdown, and `?` lists the keys.

## Other names

A title is a name too, and every name follows the rules for titles. No name belongs to two notes.

- **Adding or removing one** is one Undo step that changes no text. Each first says how many links it
  affects. If two tabs give out one name at once, a title keeps it, or else one of the two notes does.
- **A link by any name** leads to the note, reads as it was typed and has one backlink. Cards, the
  trail, the map and the lists show the note by its title. Search and `[` offer other names too.
- **Every name is found without brackets,** and an overlap goes by the names in the sentence. A
  dismissal hides one name in one note, and stays with it through a rename or merge that keeps it.
- **A rename or merge** rewrites and counts the links by the old title. Links by other names keep
  their words and follow the note, and it says how many there are of those, if any. Either can keep
  the old title as another name, unless it's only respelled. A merged note has the other names of
  both. A name that becomes the title leaves the list.
- **In a file,** they're on the line straight after the heading: `Also called: [Ada] [Miss Rae]`. There
  a name belongs to the note that has it as its title, or else to the first that lists it.
- **An import** numbers a title that's another note's name. It leaves off an other name that another
  note has, here or in the files, and says how many. A note that's there already gains no names. A
  new link by a name that its note ends up without is written as that note's title.

## Tasks

A task is a line that begins, after any spaces or tabs, with `-` or `*`, one space, and `[ ]`, `[x]`
or `[X]`, followed by a space or the line's end.

- **A tick box** stands in place of the bullet and brackets, at the same indent, and a ticked task's
  words are dimmed. A card shows ☐ or ☑. The editor and the lines of a preview show what was typed.
- **A box isn't a link or a mention,** and no titles are offered inside one. A search only finds one
  if it has a bracket, as `[ ]` does. The rest of the line has links and suggestions as usual.
- **Ticking or unticking** writes `x` or a space between the brackets, and changes no other text.
  It's one saved Undo step, and changes the note's date.
- **A box is ticked just when its text says so,** also after a reload, an export and an import.
- **A link never turns into a box.** Just where it would, a link to "x" or "X" is written with two
  pairs of brackets, so renaming Tam to "x" makes `- [Tam] rows` into `- [[x]] rows`. That goes for a
  rename, a merge, an import, a suggestion that's taken and a title that's picked after `[`. The
  second pair stays after a later rename.

## The rules that it keeps

The rules are in site/src/rules, which has no vars or views. site/src/state holds and saves the
notebook, and site/src/views draws it.

Three gaps go for every proof below:

- It's about the notes in one tab, unless it says otherwise. A late save from another tab replaces a
  note's text, so it can take back a tick, a rewritten link or the text that a merge brought in.
- It relies on `fold` in title.stet to say which spellings are one title, and that's only tested.
- It says nothing of a call that panics or never ends.

### Renaming or merging a note updates every link to it, and changes no other text

Links by the old title are rewritten, and those by other names keep their words. A link gains a
second pair of brackets just where it would otherwise be a box. This is proved (notebook.stet,
body.stet and preview.stet), and so are these:

- A rename is refused only if another note has that name, and any two notes can be merged.
- A renamed note has its new title, its other names and, if she keeps it, its old title. A merged
  note has the other names of both, and the title that goes if she keeps it. Neither has any more.
- A rename ends the dismissals of just the names that the note gains or loses.
- A merge keeps both texts whole, with a blank line between them unless one is empty. No link is
  made or broken where they meet.
- A merged note has just the dismissals of both notes, apart from those of their own names. Other
  notes keep theirs, except that a dismissal of the title that goes ends unless she keeps that title.
- A link that led to a note, by any name, still leads to it, or to the note that it was merged into.
  That includes the links in the text that moves.
- The preview has every line whose links will be rewritten, as it is and as it will be, and no other.
- A note that takes an unwritten title gains just the links to that title, which the preview counts.

The order of the preview's lines, that none is repeated, its count of the links by other names, and
that other names keep their spelling are only tested.

The preview also counts the old title's mentions, which are left for her to reword. Those in the
note's own text count, and so do dismissed ones, but not those that lose to an overlapping name.
The count is proved for one note at a time. Finding the mentions, and adding up the notes' counts,
are only tested.

### Every link has exactly one matching backlink

These are proved (body.stet, notebook.stet, backlinks.stet and connections.stet):

- Every name in brackets is read as a link unless it's a task's box, and no box is. No name belongs
  to two notes, or to one note twice.
- Each link, by any name, is once among the backlinks of the note that it leads to, and among no
  other's.
- The left margin is given one card for each note that links here, under that note's title, and the
  card has one quotation for each of those links.

Cutting out the sentence to quote, the order of cards and quotations, and the right margin's "Links
to" cards are only tested.

### Where two titles overlap in a sentence, the longer one is suggested

This goes for every name. These are proved of the mentions that were found (overlaps.stet,
suggestions.stet and connections.stet):

- A suggestion's words spell a name of the note that it offers to link to.
- No name is suggested where a longer one overlaps it, and no suggestion covers part of another.
- The note's own names and the dismissed ones are never suggested. Any other mention is passed over
  only for an overlapping one that's longer, or that wins a tie.
- Whatever a note lists under "Mentioned without a link" is under "Could link to" in the other note.
  The reverse holds too, unless a quick first look (`may_mention`) skips the other note by mistake.
- Taking a suggestion adds two brackets and nothing else, or four just where two would make a box.

Finding the mentions is only tested: that each is found once, however it's spaced, as whole words or
emoji, and outside links, boxes, and web and e-mail addresses. So are counting a name's length, and
that the quick look skips no note that has a mention.

### A tick changes one character, and a box is ticked just when its text says so

These are proved (tasks.stet and notebook.stet):

- Every box in a text is found, once, and nothing else is. It's found ticked just when it has an `x`
  or an `X`.
- Ticking or unticking writes `x` or a space in that box, and changes nothing else but the note's
  date. No box is made or lost. It's refused only if there's no such note or no box there.

It's only tested that the page draws the boxes that were found and ticks the one that's pressed,
where a task's words end, what a card quotes, that a tick leaves the links as they were, and that
boxes last through a rename, a merge, an export and an import.

### An import changes no note that was there, and repeating it adds nothing

This is proved (markdown.stet), and so are these:

- Afterward the notebook has the title and text of each note in the files. They differ only by a
  number on a title or a link, by a link by another name that's written as the title, or by a second
  pair of brackets where a link would be a box.
- A note that's added gets each of its other names in the files that the notebook lacks, and never
  a name that isn't its own there. A note that was there already gains none.
- In a note that's added, a link to a note in the files leads to that note, or to one that's the
  same but for those differences. It's rewritten only if that note lacks the link's name.
- An import fails only if a random id that it chose for a note is in use.

These are only tested:

- Cutting files into notes and their names, and that a note which the files have twice is added once.
- Which number a note gets, that no other ending of a title is taken for a number, and the count of
  names that were left off.
- That an export, imported into an empty notebook, gives back every title, other name and text.

### Saving a note's text never takes back a rename that another tab had already saved

A change that can't be saved, as when storage is full, waits in its tab and goes out with that tab's
next save. These are proved of the names that a waiting note is given (late_save.stet):

- If the note is still there, it has the title and each other name as another tab has since saved
  them, unless the waiting change changed that one itself. Nothing but its names is touched.
- It takes no name that another tab has since given to a different note.
- Apart from such a name, what the change did to its names stands, and a new note keeps them all.

So a waiting note that another tab has deleted or merged away comes back with its text, and gets a
number if its title has gone to another note. That, reading what the other tab saved, and keeping
track of what's waiting are only tested (state/late_saves.tests). A tab takes a moment to hear of
another's save, and the browser has no lock, so in that moment the later save still wins whole.

### The rest

These are proved too:

- Writing in a note changes only its text and its date. Dismissing changes only its dismissals.
- Adding a name is refused just when a note has it, and changes nothing else. Removing one, or
  deleting a note, changes nothing else but the dismissals of the names that go.
- If the saved notes load, each is back as it was saved, with its dismissals, even those that an
  earlier version saved. Its title differs only if it was blank or another saved note has that title
  too. Each other name is back on a note that was saved with that name. It's only tested that they do
  load, which of two notes keeps a name, and that an earlier version's dismissal lasts through a
  rename.
- A move along the trail ends on a step for the note that was asked for, and keeps the way back.
  Going the same way again keeps the steps ahead too. Working out which note a step stands for is
  only tested, and that includes following it through a rename or a merge.

Everything else is only tested: that the buttons call these rules with the right notes, what each
screen shows, the order of a line's words, the trail's layout, the browser's storage, two tabs at
once, undo, search, export and the map. Each time that she takes a suggestion or ticks a box, the
page first checks that it's still there.

rules/plain.tests has slow versions of the rules for links, suggestions and tasks that share no code
with the page. The rules are compared with them on drawn texts, which have accents, Japanese, emoji,
boxes, addresses and odd spaces. rules/reading.tests compares drawn sentences with and without their
brackets, and views/sheet.tests measures lines that mix Hebrew, Arabic and English.
rules/markdown.tests checks drawn imports whose names clash, and exports each result.
state/library.tests takes the page through twelve drawn runs of 32 steps, such as new names, renames,
merges, ticks, undos and reloads, and then reads back every name, text, box, backlink and suggestion.
state/dialogs.tests leaves each dialog that creates, renames, merges or deletes a note open while
another tab makes a change, and views/names.tests has two tabs give out one name. The largest
notebook that's tested has 805 notes, and the longest note has 3,000 lines.

## Where the brief was silent

- Titles ignore case, outer spaces and the difference between ' and ’, but not accents. A title can't
  hold a bracket or a line break.
- Inside a title, any run of spaces, tabs or no-break spaces (U+00A0, U+2007 and U+202F) counts as one
  space: in links, in mentions, in whether it's taken, and in its length. If two saved notes thereby
  share a title, one gets a number, and links with either spacing lead to the other.
- If no note has a link's name, the link leads to a blank page that has its backlinks. Deleting a
  note leaves such a page.
- Links between two merged notes become links from the note to itself, and have backlinks too.
- A title's length is its number of characters, and é is one however it was typed. A title that loses
  an overlap still hides a shorter one that it overlaps, and so does the note's own title or a
  dismissed one.
- Mentions are whole words outside links. In Chinese, Japanese and Thai they may begin at any
  character, but never part one from its accents. "Don's" mentions Don, but "don't" doesn't. A
  mention never parts a joined emoji, an emoji from its skin tone, or a flag.
- No part of an address is a mention, though a name that's the whole of one is found. A web address
  ends at a space or a link. An e-mail address is a name, "@" and a domain with a dot inside it. It
  ends at a sign that it can't have, such as a comma, or where its letters change to or from
  Chinese, Japanese or Thai.
- A dismissal ends when its name leaves the notebook, so a name that comes back is suggested again.
- Adding or removing a name doesn't change a note's date. Swapping the notes in a merge leaves the
  box as she set it.
- Only the first eight backlink cards have a thread, and any other has one while it's pointed at.
  With more than eight, the top of the margin counts any mentions without a link, and leads to them.
- Going another way from a step that you've retraced drops the steps after it, as a browser does.
- A search ignores brackets, unless it has one. It shows a note once, with the name that matches best.
  After `[`, each name is a choice of its own. A title comes before another name that matches as well.
- Text above a file's first heading is a note that's named after the file. It gets a number if a
  heading has that title too.
- Files that are chosen together are one import. A note whose title is taken gets the first number
  that's free in both the notebook and the files, and the new notes' links follow it: `[Fog (2)]`. If
  the files have a title twice, links follow the first heading, or else the first file with that name.
- A note that's there already, exactly or but for such numbers and for links that are written as
  their notes' titles, isn't added again, and its links stay as they are. But a note that's the
  files' "Fog (2)" isn't taken for their "Fog" too.
- An "Also called:" line that has anything but names in brackets is text. A note that the files have
  twice gets the names of both copies. Only the notes that are added count toward the names that were
  left off, and a name that a note repeats, or that's its own title, isn't one.
- An export has names and texts, but no dates or dismissals. Markdown's formatting isn't drawn.
- Tabs share one notebook. If two change the same note at the same moment, the later save wins.
  If they give two notes one title, one of those gets a number, and that's the one whose save had to
  wait, if either did. A delete is called off if another tab changes what it would delete while the
  question is open.

## Stet's parts

It uses the starter's look, icons, dialog, toasts, menus, tooltips, shortcuts, combobox,
relative_time and uploads, and extra/data_table, diff_view, zoomable and undo. These were left:

- combobox's `MultiSelect` for a note's other names, since each is added or removed only after a
  warning about its links, and there are no options to pick from.
- tabs, since the four screens are links with addresses, which Back has to follow.
- extra/panes, since the three columns scroll as one page with threads between them, and stack on a
  phone.
- extra/code_view's `CodeField`, since notes are prose, and should wrap and look the same whether
  they're being read or written.

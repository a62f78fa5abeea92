# Reviews

## 2027-01-08, of 0f9cff0

One small bug, and four things for the owner to decide. Nothing was wrong in the tasks or the two
new counts.

### The bug: a title is suggested inside a web address that begins "www."

- **Input.** Have Fog, and Sources ("See www.example.org/weather/fog and
  https://example.org/weather/fog"). Open Sources.
- **The right answer** is no suggestion. README.md says that mentions are "outside links and web
  addresses", and both of those are web addresses.
- **What it did.** It suggests the "fog" in the first address. Taking that, and then renaming Fog to
  Sea mist, leaves "www.example.org/weather/[Sea mist]", so the address is lost.

### For the owner to decide

1. **Should a late save be able to take back half of a rename?** Have Fog ("- [ ] Look") and Log
   ("In [Fog].") in two tabs. Tick the box in the second while storage is full. Once there's room,
   rename Fog to Mist in the first, and then write in some other note in the second. The note is
   called Fog again, but Log says "In [Mist].", so every link by its title leads to an unwritten
   page. README.md's limit only says that the unsaved writing keeps its old link. In the same way,
   if two tabs tick different boxes in one note at the same moment, one tick is lost.
2. **Should Edit keep her place in a long note?** Clicking Edit at the foot of a 1,500-word chapter,
   where her to-do list is, scrolls to the top. The caret is at the end, out of sight, and the first
   key scrolls back.
3. **Should Ctrl+Z in the editor take back a title that was picked after `[`?** It undoes the typing
   since then, and then does nothing. The Undo button takes back the whole spell of writing.
4. **Should an empty file be imported?** An empty Reef.md among other files adds no note, and nothing
   says so. The dialog says that a file without a heading "is named after itself".

### What was tried

All but the last were on the built page in Chromium.

- **Tasks:** tabs, indents, empty tasks and near misses; typing a box; clicks, double clicks and
  Space; Undo, Redo, 55 ticks against the limit of 50, and reloads; renaming a note to "X" and back;
  searching for boxes; and the jump to the mentions, at desktop and phone widths.
- **Odd text:** titles with `%`, `#`, `/` and `..`; Greek, ß, ligatures and invisible characters; and
  Japanese through an input method.
- **Files:** a byte-order mark, CR and CRLF, one that isn't UTF-8 among good ones, the same one
  twice, emptying the notebook and restoring it, and an old export after a tick.
- **Two tabs:** one that was frozen or reached by Back, and a save that fails and is tried again.
- **Size:** 30 chapters of 3,000 words with 300 short notes, one note of 90,000 words, and 800
  backlink cards. No step took over about 2 s. Typing was slowest, at 1 s a key, in a note that has
  500 titles on one line.
- **30,000 random texts** of brackets, boxes and odd spaces, through the rules for quoting, searching,
  linking, ticking, renaming, exporting and importing. None panicked, or lost a link, a box or text.

# Notes That Link Back

A notebook for someone with hundreds of short notes who keeps forgetting how they connect. One note
lies in the middle of the desk. On its left are the sentences elsewhere that cite it, and on its
right are the notes that it cites. It runs in the browser with no server, and keeps your notes there.

It's written in Stet, whose pages are experimental. It has only been tried in Chromium.

    stet run --watch    # serves it at http://127.0.0.1:8080, and needs Node 22.15 or later
    stet test           # some of the tests need Chromium
    stet prove
    stet release        # writes site/dist, which works in any folder of any static host

## Using it

A first visit opens a sample notebook. **Start your own notebook** clears it.

- **Link** by typing a title in `[brackets]`. Titles are offered as you type. `[[Two pairs]]` work too.
- **Follow** a link or a card, and the trail grows. Click a step, or press Back, to retrace it.
- **A title without brackets** is marked in yellow. Link it with a click, or dismiss it.
- **Rename** or **Merge** a note. Each first shows the lines whose links will change.
- **Map** draws the whole notebook with your trail across it, **All notes** is a table, and
  **Loose ends** gathers what's unlinked, unwritten or unconnected.
- **Undo** takes back the last 50 changes, until you reload or another tab changes the notes.
- The **⋯** menu imports and exports Markdown, and `?` lists the keys.

## The rules that it keeps

The rules are in site/src/rules, which has no vars or views. site/src/state holds and saves the
notebook, and site/src/views draws it.

**Renaming or merging a note updates every link to it, and changes no other text.** This is proved
(notebook.stet and body.stet). A rename is refused only if another note has the title, and any two
notes can be merged. A merge keeps both texts whole, with a blank line between them, and no link is
made or broken where they meet. A link that led to a note still leads to it, or to the note that it
was merged into.

**Every link has exactly one matching backlink.** It's proved that every title in brackets is read
as a link, that no two notes share a title, and that each link is once among the backlinks of the
note that it leads to, and among no other's (backlinks.stet). Picking out the sentence to quote, and
drawing it, are only tested.

**Where two titles overlap in a sentence, the longer one is suggested.** Among the mentions that
were found, it's proved that none is chosen over a longer one that overlaps it, and that one loses
only to a longer one, or to an earlier one of the same length (overlaps.stet). Taking a suggestion
is proved to add two brackets and nothing else. Finding the mentions, measuring their titles, and
then leaving out the note's own title and the dismissed ones, are only tested.

It's also proved that extending the trail keeps the way back, and that importing a note leaves the
others as they were.

The proofs cover calls that return. They rely on `fold` in title.stet to say which spellings are one
title, and that's only tested. So is all the rest: that the buttons call these rules, what each
screen shows, saving, two tabs at once, undo, search, export and the map. The largest notebook
that's tested has 805 notes.

## Where the brief was silent

- Titles ignore case, outer spaces and the kind of apostrophe, but not accents. A title can't hold a
  bracket or a line break.
- Anything in brackets on one line is a link unless it's blank, even `[sic]`. If no note has that
  title, the link leads to a blank page that has its backlinks. Deleting a note leaves such a page.
- A rename or a merge writes each link just as the new title is spelled, so `[fog]` becomes `[Mist]`.
  Links between two merged notes become links from the note to itself, and have backlinks too.
- A title's length is its number of characters. A title that loses an overlap still hides a shorter
  one that it overlaps, and so does the note's own title or a dismissed one.
- Mentions are whole words outside links and web addresses. In Chinese, Japanese and Thai, they may
  begin at any character. Dismissing one dismisses that title throughout that note.
- Going another way from a step that you've retraced drops the steps after it, as a browser does.
- An export has titles and texts, but no dates or dismissals. Markdown's formatting isn't drawn.
- Tabs share one notebook. If two change the same note at the same moment, the later save wins.

## Stet's parts

It uses the starter's look, icons, dialog, toasts, menus, tooltips, shortcuts, combobox,
relative_time and uploads, and extra/data_table, diff_view, zoomable and undo. These were left:

- tabs, since the four screens are links with addresses, which Back has to follow.
- extra/panes, since the three columns scroll as one page with threads between them, and stack on a
  phone.
- extra/code_view's `CodeField`, since notes are prose, and should wrap and look the same whether
  they're being read or written.

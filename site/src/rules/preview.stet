// What a rename or a merge is about to change.
import extra/text_order
import ./backlinks { Backlink, backlinks, links_to, once_if }
import ./body { relinked_text, relinks_one_way }
import ./notebook { Note, Notebook }
import ./title { Title }

// `source` is the title of the note that the line is in, and `line` counts from 0.
pub data ChangedLine { source_id: Int, source: Text, line: Size, before: Text, after: Text }

// Says that the preview has each line that differs between the note and this text, and no other
// line of that note.
pub spec fn foretells(preview: [ChangedLine], note: Note, text: [u8]) -> Bool {
  (before, after) = (note.body.text.parts('\n'), text.parts('\n'))
  before.size == after.size
    and (every line in 0..before.size {
      before[line] == after[line]
        or any change in preview { change.source_id == note.id and change.line == line }
    })
    and every change in preview { change.source_id != note.id or is_true(change, note, text) }
}

pub spec fn is_true(change: ChangedLine, note: Note, text: [u8]) -> Bool {
  change.source == note.title.text
    and change.before != change.after
    and note.body.text.parts('\n').get(change.line) == change.before.bytes
    and text.parts('\n').get(change.line) == change.after.bytes
}

// The lines that would change if the links to `from` were written as `to`.
pub fn relinked_lines(notebook: Notebook, from: Title, to: Title) -> List<ChangedLine> {
  claim every change in result { notebook.notes.has(change.source_id) }
  claim every _, note in notebook.notes {
    foretells(result, note, relinked_text(note.body, from, to))
  }

  var changed = List<ChangedLine>()
  for _, note in notebook.notes {
    invariant every change in changed {
      notebook.notes.has(change.source_id) and not _rest.has(change.source_id)
    }

    invariant every id, done in notebook.notes {
      _rest.has(id) or foretells(changed, done, relinked_text(done.body, from, to))
    }

    changed.append(lines_in(note, from, to))
  }

  changed.sort_by(change => text_order.sort_key(change.source))
  changed
}

fn lines_in(note: Note, from: Title, to: Title) -> List<ChangedLine> {
  claim every change in result { change.source_id == note.id }
  claim foretells(result, note, relinked_text(note.body, from, to))

  if not note.body.links.any(link => link.title.matches(from)) {
    proof relinks_one_way(note.body, note.body, from, to)
    return []
  }

  relinked = note.body.relinked(from, to)
  proof relinks_one_way(note.body, relinked, from, to)
  (before, after) = (note.body.text.split('\n').list(), relinked.text.split('\n').list())
  var changed = List<ChangedLine>()
  for line in 0..before.size {
    invariant every done in 0..line {
      before[done] == after[done] or any change in changed { change.line == done }
    }

    if before[line] == after[line] { continue }
    changed.push(ChangedLine {
      source_id: note.id,
      source: note.title.text,
      line,
      before: before[line],
      after: after[line],
    })
  }

  changed
}

// The links that lead nowhere yet, and will lead to whichever note takes this name.
pub fn waiting_links(notebook: Notebook, name: Title) -> List<Backlink> {
  spec is_unwritten = every _, note in notebook.notes { not note.is_called(name) }
  claim every link: Backlink {
    result.count_of(link) == once_if(is_unwritten and links_to(notebook, link, [name]))
  }

  if notebook.find(name) is none { backlinks(notebook, [name]) } else { [] }
}

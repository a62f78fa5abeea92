// A note is saved whole, so a change that has had to wait would bring back the names that it had.
import ./notebook { Note, Notebook }
import ./title { Title, together, without }

// What to save in place of `waiting`. It was changed from the notebook `was`, which other tabs have
// since saved as `now`.
pub fn with_saved_names(waiting: Note, was: Notebook, now: Notebook) -> Note {
  spec id = waiting.id
  spec began = was.notes.get(id) else waiting
  claim result == Note { ..waiting, title: result.title, other_names: result.other_names }

  // It takes no name from a note that another tab has given it to.
  claim every name: Title {
    not (result.is_called(name) and has_gone(name, id, was, now))
  }

  // It has the title and each other name as they were saved, unless it changed that one itself.
  claim if now.notes.get(id) is some(stored) {
    (waiting.title != began.title or result.title == stored.title) and every name: Title {
      if not result.title.matches(name) and is_left_alone(name, began, waiting) {
        name.is_among(result.other_names) == name.is_among(stored.other_names)
      }
    }
  }

  // What it did change stands, but for a name that has gone to another note. So do all of its
  // names, if it's new or has been deleted.
  claim if waiting.title != began.title or not now.notes.has(id) {
    result.title == waiting.title or has_gone(waiting.title, id, was, now)
  }

  claim every name: Title {
    is_kept = name.is_among(waiting.other_names)
    if is_kept != name.is_among(began.other_names) or not now.notes.has(id) {
      name.is_among(result.other_names)
        == (is_kept and not result.title.matches(name) and not has_gone(name, id, was, now))
    }
  }

  var title = waiting.title, others = waiting.other_names
  if now.notes.get(waiting.id) is some(saved) {
    // If `was` lacks it, another tab has brought it back, and that tab's names stand.
    before = was.notes.get(waiting.id) else waiting
    if title == before.title { title = saved.title }
    removed = before.other_names.filter(name => not waiting.other_names.has(name))
    added = waiting.other_names.filter(name => not before.other_names.has(name))
    others = together(without(saved.other_names, removed), added)
  }

  if has_gone(title, waiting.id, was, now) { title = now.free_title(title) }
  others.retain(name => not name.matches(title) and not has_gone(name, waiting.id, was, now))
  Note { ..waiting, title, other_names: others }
}

// Whether another tab has given the name to some note other than this one.
pub fn has_gone(name: Title, id: Int, was: Notebook, now: Notebook) -> Bool {
  claim result == any other, note in now.notes {
    other != id and note.is_called(name) and was.notes.get(other)?.is_called(name) != true
  }

  now.find(name) is some(holder) and holder != id and was.find(name) != holder
}

// Says that the change neither added nor removed the name, in any spelling.
pub spec fn is_left_alone(name: Title, before: Note, after: Note) -> Bool {
  every spelling: Title {
    if spelling.matches(name) {
      before.other_names.has(spelling) == after.other_names.has(spelling)
    }
  }
}

// A note as the browser stores it: just as it was typed, with nothing that's worked out from it.
import json { Json }
import ./body { Body }
import ./notebook { Note, Notebook }
import ./title { Title, can_be_title, fits_in_brackets, fold }

pub data SavedNote is Json {
  id: Int,
  title: Text,
  other_names: List<Text> = [],
  text: Text,
  edited: Moment,
  absorbed: List<Int> = [],
  dismissed_names: List<Text> = [],
  // Earlier versions dismissed a title by its note's id. This is read, and is saved empty.
  dismissed: List<Int> = [],
} where fits_in_brackets(title)

// Says that the two agree in everything but their names and dismissals.
pub spec fn is_saved_as(note: Note, saved: SavedNote) -> Bool {
  note.id == saved.id
    and note.body.text == saved.text
    and note.edited == saved.edited
    and note.absorbed == saved.absorbed
}

// Says that the note's title is blank, or that another note was saved with it too.
pub spec fn may_be_retitled(saved: SavedNote, notes: [SavedNote]) -> Bool {
  not can_be_title(saved.title) or any other in notes {
    other.id != saved.id and can_be_title(other.title) and fold(other.title) == fold(saved.title)
  }
}

pub fn to_saved(note: Note) -> SavedNote {
  claim is_saved_as(note, result) and result.title == note.title.text
  claim result.other_names == note.other_names.map(name => name.text)
  claim result.dismissed_names == note.dismissed.map(name => name.text) and result.dismissed == []

  Note { id, title, other_names, body, edited, absorbed, dismissed } = note
  SavedNote {
    id,
    title: title.text,
    other_names: other_names.map(name => name.text),
    text: body.text,
    edited,
    absorbed,
    dismissed_names: dismissed.map(name => name.text),
  }
}

// Two tabs can give out one name at the same moment. A title then comes before an other name, and
// among equals the note with the lower id keeps it.
pub fn from_saved(notes: [SavedNote]) -> Notebook {
  claim if succeeds {
    every saved in notes { is_restored(saved, notes, result) }
  }

  // Together, these say that each other name is back, on a note that was saved with it.
  claim if succeeds {
    every saved in notes { are_in_use(saved.other_names, result) }
  }

  claim if succeeds { are_named_as_saved(result, notes) }

  var notebook = with_titles(notes)
  by_id = notes.sorted_by(saved => saved.id)
  for done, next in by_id {
    invariant every saved in by_id[..done] { are_in_use(saved.other_names, notebook) }
    invariant are_named_as_saved(notebook, notes)

    restore_names(edit notebook, next)
  }

  notebook
}

// Gives the note each of its other names that's still free.
fn restore_names(edit notebook: Notebook, saved: SavedNote) {
  proved require notebook.notes.has(saved.id)
  claim succeeds and are_in_use(saved.other_names, notebook)
  claim has_only_gained(old notebook, notebook, saved)

  for done, text in saved.other_names {
    invariant are_in_use(saved.other_names[..done], notebook)
    invariant has_only_gained(old notebook, notebook, saved)

    name = Title.of(text) else continue
    if notebook.find(name) is none { notebook.add_name(saved.id, name) }
  }
}

// Says that nothing has changed, but that the saved note may have got some of its other names.
spec fn has_only_gained(was: Notebook, now: Notebook, saved: SavedNote) -> Bool {
  (every id: Int { now.notes.has(id) == was.notes.has(id) }) and every id, note in was.notes {
    names = now.notes[id].other_names
    now.notes[id] == Note { ..note, other_names: names }
      and (every name in note.other_names { names.has(name) })
      and every name in names {
        note.other_names.has(name) or (id == saved.id and saved.other_names.has(name.text))
      }
  }
}

pub spec fn are_in_use(names: [Text], notebook: Notebook) -> Bool {
  every text in names {
    if Title.of(text) is some(name) {
      any _, note in notebook.notes { note.is_called(name) }
    }
  }
}

// Says that each note only has names that it was saved with, or a made-up title that isn't any
// note's other name.
pub spec fn are_named_as_saved(notebook: Notebook, notes: [SavedNote]) -> Bool {
  every id, note in notebook.notes {
    (not is_listed(note.title, notes)
        or any saved in notes { saved.id == id and saved.title == note.title.text })
      and every name in note.other_names {
        any saved in notes { saved.id == id and saved.other_names.has(name.text) }
      }
  }
}

pub spec fn is_listed(name: Title, notes: [SavedNote]) -> Bool {
  notes.any(saved => saved.other_names.any(text => fold(text) == name.folded))
}

// The notes without their other names. If two have the same title, both are kept.
fn with_titles(notes: [SavedNote]) -> Notebook {
  claim if succeeds {
    every saved in notes { is_restored(saved, notes, result) }
  }

  claim if succeeds { are_named_as_saved(result, notes) }

  var notebook = Notebook(), unnamed = List<SavedNote>()
  by_id = notes.sorted_by(saved => saved.id)
  for done, next in by_id {
    invariant every saved in by_id[..done] {
      unnamed.has(saved) or is_restored(saved, notes, notebook)
    }

    invariant every saved in unnamed {
      notebook.notes.has(saved.id) or may_be_retitled(saved, notes)
    }

    invariant every id, note in notebook.notes {
      note.other_names == []
        and any saved in notes { saved.id == id and note.title.text == saved.title }
    }

    if Title.of(next.title) is some(title) and notebook.find(title) is none {
      notebook.add(to_note(next, title, notes))
    } else {
      unnamed.push(next)
    }
  }

  // These go last, so that a made-up title can't take another note's name, and its links with it.
  for done, next in unnamed {
    invariant every saved in notes {
      unnamed[done..].has(saved) or is_restored(saved, notes, notebook)
    }

    invariant every saved in unnamed {
      notebook.notes.has(saved.id) or may_be_retitled(saved, notes)
    }

    invariant are_named_as_saved(notebook, notes)

    to_come = notes.flat_map(saved => saved.other_names)
    title = notebook.free_title(Title.or_untitled(next.title), reserved: to_come)
    prove every saved in notes {
      every name in saved.other_names { to_come.has(name) }
    }

    prove not is_listed(title, notes)
    notebook.add(to_note(next, title, notes))
  }

  notebook
}

// Says that the note is back as it was saved, apart from its other names and a title that's blank
// or shared.
pub spec fn is_restored(saved: SavedNote, notes: [SavedNote], notebook: Notebook) -> Bool {
  notebook.notes.get(saved.id) is some(note)
    and is_saved_as(note, saved)
    and are_dismissed_in(note.dismissed, saved, notes)
    and (note.title.text == saved.title or may_be_retitled(saved, notes))
}

// Says that these are the names that the note dismissed, by their words or by their notes' ids.
pub spec fn are_dismissed_in(names: [Title], saved: SavedNote, notes: [SavedNote]) -> Bool {
  every name: Title {
    names.has(name)
      == (saved.dismissed_names.has(name.text)
        or any other in notes { saved.dismissed.has(other.id) and other.title == name.text })
  }
}

fn to_note(saved: SavedNote, title: Title, notes: [SavedNote]) -> Note {
  claim is_saved_as(result, saved) and result.title == title and result.other_names == []
  claim are_dismissed_in(result.dismissed, saved, notes)

  SavedNote { id, edited, absorbed, .. } = saved
  Note {
    id,
    title,
    body: Body(saved.text),
    edited,
    absorbed,
    dismissed: dismissed_in(saved, notes),
  }
}

fn dismissed_in(saved: SavedNote, notes: [SavedNote]) -> List<Title> {
  claim are_dismissed_in(result, saved, notes)

  var texts = copy saved.dismissed_names
  if not saved.dismissed.is_empty() {
    texts.append(notes.filter(other => saved.dismissed.has(other.id)).map(other => other.title))
  }

  prove every text: Text {
    texts.has(text)
      == (saved.dismissed_names.has(text)
        or any other in notes { saved.dismissed.has(other.id) and other.title == text })
  }

  texts.filter_map(text => Title.of(text))
}

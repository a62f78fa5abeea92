// A note as the browser stores it: just as it was typed, with nothing that's worked out from it.
import json { Json }
import ./body { Body }
import ./notebook { Note, Notebook }
import ./title { Title, can_be_title, fits_in_brackets, fold }

pub data SavedNote is Json {
  id: Int,
  title: Text,
  other_names: List<Text> = [],
  text: Text,
  edited: Moment,
  absorbed: List<Int> = [],
  dismissed_names: List<Text> = [],
  // Earlier versions dismissed a title by its note's id. This is read, and is saved empty.
  dismissed: List<Int> = [],
} where fits_in_brackets(title)

// Says that the two agree in everything but their names and dismissals.
pub spec fn is_saved_as(note: Note, saved: SavedNote) -> Bool {
  note.id == saved.id
    and note.body.text == saved.text
    and note.edited == saved.edited
    and note.absorbed == saved.absorbed
}

// Says that the note's title is blank, or that another note was saved with it too.
pub spec fn may_be_retitled(saved: SavedNote, notes: [SavedNote]) -> Bool {
  not can_be_title(saved.title) or any other in notes {
    other.id != saved.id and can_be_title(other.title) and fold(other.title) == fold(saved.title)
  }
}

// Says that the note was saved with this name, as its title or as another.
pub spec fn SavedNote.is_called(self, name: Title) -> Bool {
  fold(@title) == name.folded or any listed in @other_names { fold(listed) == name.folded }
}

pub fn to_saved(note: Note) -> SavedNote {
  claim is_saved_as(note, result) and result.title == note.title.text
  claim result.other_names == note.other_names.map(name => name.text)
  claim result.dismissed_names == note.dismissed.map(name => name.text) and result.dismissed == []

  Note { id, title, other_names, body, edited, absorbed, dismissed } = note
  SavedNote {
    id,
    title: title.text,
    other_names: other_names.map(name => name.text),
    text: body.text,
    edited,
    absorbed,
    dismissed_names: dismissed.map(name => name.text),
  }
}

// Two tabs can give out one name at the same moment. A title then comes before an other name, and
// among equals the note with the lower id keeps it.
pub fn from_saved(notes: [SavedNote]) -> Notebook {
  claim if succeeds {
    every saved in notes {
      is_restored(saved, notes, result) and has_its_names(saved, result)
    }
  }

  var notebook = with_titles(notes)
  for saved in notes.sorted_by(saved => saved.id) {
    for text in saved.other_names {
      name = Title.of(text) else continue
      if notebook.find(name) is none { notebook.add_name(saved.id, name) }
    }

    notebook.set_dismissed(saved.id, dismissed_in(saved, notebook))
  }

  notebook
}

fn dismissed_in(saved: SavedNote, notebook: Notebook) -> List<Title> {
  saved.dismissed_names.filter_map(text => Title.of(text))
    + saved.dismissed.filter_map(id => notebook.notes.get(id)?.title)
}

// Says that each of the note's other names is back, on it or on a note that was saved with it too.
pub spec fn has_its_names(saved: SavedNote, notebook: Notebook) -> Bool {
  every text in saved.other_names {
    if Title.of(text) is some(name) { notebook.find(name) is not none }
  }
}

// The notes without their other names and dismissals. If two have the same title, both are kept.
fn with_titles(notes: [SavedNote]) -> Notebook {
  claim if succeeds {
    every saved in notes { is_restored(saved, notes, result) }
  }

  var notebook = Notebook(), unnamed = List<SavedNote>()
  by_id = notes.sorted_by(saved => saved.id)
  for done, next in by_id {
    invariant every saved in by_id[..done] {
      unnamed.has(saved) or is_restored(saved, notes, notebook)
    }

    invariant every saved in unnamed {
      notebook.notes.has(saved.id) or may_be_retitled(saved, notes)
    }

    invariant every id, note in notebook.notes {
      any saved in notes { saved.id == id and note.title.text == saved.title }
    }

    if Title.of(next.title) is some(title) and notebook.find(title) is none {
      notebook.add(to_note(next, title))
    } else {
      unnamed.push(next)
    }
  }

  // These go last, so that a made-up title can't take another note's name, and its links with it.
  for done, next in unnamed {
    invariant every saved in notes {
      unnamed[done..].has(saved) or is_restored(saved, notes, notebook)
    }

    invariant every saved in unnamed {
      notebook.notes.has(saved.id) or may_be_retitled(saved, notes)
    }

    notebook.add(to_note(next, free_title(Title.or_untitled(next.title), notebook, notes)))
  }

  notebook
}

// Says that the note is back as it was saved, apart from a title that's blank or shared.
pub spec fn is_restored(saved: SavedNote, notes: [SavedNote], notebook: Notebook) -> Bool {
  notebook.notes.get(saved.id) is some(note)
    and is_saved_as(note, saved)
    and (note.title.text == saved.title or may_be_retitled(saved, notes))
}

fn to_note(saved: SavedNote, title: Title) -> Note {
  claim is_saved_as(result, saved) and result.title == title

  SavedNote { id, edited, absorbed, .. } = saved
  Note { id, title, body: Body(saved.text), edited, absorbed }
}

fn free_title(wanted: Title, notebook: Notebook, notes: [SavedNote]) -> Title {
  listed = notes.flat_map(saved => saved.other_names).map(name => fold(name))
  var title = wanted, number = 1
  while notebook.find(title) is not none or listed.has(title.folded) {
    number += 1
    title = wanted.numbered(number)
  }

  title
}

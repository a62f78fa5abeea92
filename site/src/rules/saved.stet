// A note as the browser stores it: just as it was typed, with nothing that's worked out from it.
import json { Json }
import ./body { Body }
import ./notebook { Note, Notebook }
import ./title { Title, fits_in_brackets }

pub data SavedNote is Json {
  id: Int,
  title: Text,
  text: Text,
  edited: Moment,
  absorbed: List<Int> = [],
  dismissed: List<Int> = [],
} where fits_in_brackets(title)

pub fn to_saved(note: Note) -> SavedNote {
  Note { id, title, body, edited, absorbed, dismissed } = note
  SavedNote { id, title: title.text, text: body.text, edited, absorbed, dismissed }
}

// Two tabs can each give a note the same title at the same moment. Both notes are then kept.
pub fn from_saved(notes: [SavedNote]) -> Notebook {
  var notebook = Notebook()
  for saved in notes.sorted_by(saved => saved.id) {
    SavedNote { id, edited, absorbed, dismissed, .. } = saved
    title = free_title(notebook, Title.or_untitled(saved.title))
    notebook.add(Note { id, title, body: Body(saved.text), edited, absorbed, dismissed })
  }

  notebook
}

fn free_title(notebook: Notebook, wanted: Title) -> Title {
  var title = wanted, number = 1
  while notebook.find(title) is not none {
    number += 1
    title = wanted.numbered(number)
  }

  title
}

// The notebook that a first visit opens.
import ../rules/markdown { Section }
import ../rules/notebook { Note, Notebook }

const sample: Str = embed "sample.md"

// The ids below this are the sample's.
pub const first_own_id = 1000

// Its ids are fixed, so two tabs that open at once don't each add a copy.
pub fn sample_notebook(now: Moment) -> Notebook {
  var filled = Notebook()
  for index, section in markdown.read_sections("sample.md", sample) {
    Section { title, other_names, body, .. } = section
    filled.add(Note { id: index + 1, title, body, edited: now - 7h * index })
    for name in other_names { filled.add_name(index + 1, name) }
  }

  filled
}

// Whether it has notes, and they all came with the sample. Writing in them makes no difference.
pub fn is_sample(notebook: Notebook) -> Bool {
  not notebook.notes.is_empty() and notebook.notes.all((id, _) => id < first_own_id)
}

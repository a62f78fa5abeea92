// The notebook that's open in this tab. To change it, use changes.stet.
import ../rules/notebook { Note, Notebook }
import ../rules/suggestions { NameIndex }

pub var notebook = Notebook()
pub live name_index = NameIndex(@notebook)

pub fn note(id: Int) -> Note? { @notebook.notes.get(id) }

// This is for saving.stet alone, so that what's shown is always what it has loaded or saved.
internal fn show(take next: Notebook) { @notebook = next }

// The notebook that's open, which is saved in the browser as it changes.
import storage
import ../rules/markdown
import ../rules/notebook { Notebook }
import ../rules/saved { SavedNote, from_saved, to_saved }

const sample: Str = embed "sample.md"

pub var notebook = Notebook()
pub var is_ready = false

live records = storage.records<SavedNote>("notes", on.outside_change: load())

// This tells a first visit from a notebook that has been emptied.
live has_begun = storage.slot("has-begun", false)

task open {
  await until not @records.is_loading
  load()
  is_blank = @notebook.notes.is_empty() and @records.unreadable.is_empty()
  if is_blank and not @has_begun.value and not @records.is_unavailable {
    save(sample_notebook(Clock.now()))
  }

  @has_begun.set(true)
  @is_ready = true
}

fn load() { @notebook = from_saved(@records.all.values()) }

// Only the notes that differ are written, and the browser stores all of them or none.
fn save(take next: Notebook) {
  for id, _ in @notebook.notes {
    if not next.notes.has(id) { @records.remove("{id}") }
  }

  for id, note in next.notes {
    if @notebook.notes.get(id) != note { @records.set("{id}", to_saved(note)) }
  }

  @notebook = next
}

// Its ids are fixed, so two tabs that open at once don't each add a copy.
fn sample_notebook(now: Moment) -> Notebook {
  var filled = Notebook()
  for index, section in markdown.read_sections("sample.md", sample) {
    markdown.add_section(edit filled, section, index + 1, now - 7h * index)
  }

  filled
}

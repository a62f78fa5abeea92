// The notebook that's open, which is saved in the browser as it changes.
import storage
import ../rules/body { Body }
import ../rules/markdown
import ../rules/notebook { Note, Notebook }
import ../rules/overlaps { Mention }
import ../rules/saved { SavedNote, from_saved, to_saved }
import ../rules/suggestions { Titles, suggestions, with_link }
import ../rules/title { Title }

const sample: Str = embed "sample.md"

pub var notebook = Notebook()
pub var is_ready = false
pub live titles = Titles(@notebook)

live records = storage.records<SavedNote>("notes", on.outside_change: load())

// This tells a first visit from a notebook that has been emptied.
live has_begun = storage.slot("has-begun", false)

task open {
  await until not @records.is_loading
  load()
  is_blank = @notebook.notes.is_empty() and @records.unreadable.is_empty()
  if is_blank and not @has_begun.value and not @records.is_unavailable {
    save(sample_notebook(Clock.now()))
  }

  @has_begun.set(true)
  @is_ready = true
}

pub fn note(id: Int) -> Note? { @notebook.notes.get(id) }

// Returns the new note's id, which is random so that two tabs don't choose the same one.
pub fn create(title: Title) -> Int {
  id = new_id()
  change((edit next) => next.add(Note { id, title, body: Body(""), edited: Clock.now() }))
  id
}

pub fn write(id: Int, text: Str) { change((edit next) => next.write(id, text, Clock.now())) }

pub fn rename(id: Int, title: Title) { change((edit next) => next.rename(id, title)) }

pub fn merge(from: Int, into: Int) { change((edit next) => next.merge(from, into, Clock.now())) }

pub fn remove(id: Int) { change((edit next) => next.remove(id)) }

pub fn accept(id: Int, mention: Mention) {
  source = note(id) else return

  // Another tab may have changed the text since the suggestion was drawn.
  if not suggestions(source, @titles).has(mention) { return }
  change((edit next) => next.write(id, with_link(source.body.text, mention), Clock.now()))
}

pub fn dismiss(id: Int, target: Int) {
  change((edit next) => next.set_dismissed(id, next.notes[id].dismissed + [target]))
}

pub fn restore_dismissed(id: Int) { change((edit next) => next.set_dismissed(id, [])) }

fn change<E>(make_change: fn(edit Notebook) fails E) {
  var next = copy @notebook
  make_change(edit next)
  save(next)
}

fn new_id() -> Int { Random.below(1_000_000_000_000) }

fn load() { @notebook = from_saved(@records.all.values()) }

// Only the notes that differ are written, and the browser stores all of them or none.
fn save(take next: Notebook) {
  for id, _ in @notebook.notes {
    if not next.notes.has(id) { @records.remove("{id}") }
  }

  for id, note in next.notes {
    if @notebook.notes.get(id) != note { @records.set("{id}", to_saved(note)) }
  }

  @notebook = next
}

// Its ids are fixed, so two tabs that open at once don't each add a copy.
fn sample_notebook(now: Moment) -> Notebook {
  var filled = Notebook()
  for index, section in markdown.read_sections("sample.md", sample) {
    markdown.add_section(edit filled, section, index + 1, now - 7h * index)
  }

  filled
}

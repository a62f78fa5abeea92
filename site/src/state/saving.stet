// Keeps the notebook in the browser, with a record for each note, and takes in other tabs' saves.
// rules/waiting.stet tells what becomes of a note whose save fails.
import json
import storage
import ../rules/notebook { Note, Notebook }
import ../rules/saved { SavedNote, from_saved, to_saved }
import ../rules/waiting { Waiting }
import ./history
import ./library
import ./sample { sample_notebook }

var waiting = Waiting()

pub var is_ready = false
pub live is_incomplete = @records.is_unavailable or not @records.unreadable.is_empty()

live records = storage.records<SavedNote>("notes", on.outside_change: catch_up())

// This tells a first visit from a notebook that has been emptied.
live has_begun = storage.slot("has-begun", false)

task open {
  await until not @records.is_loading
  load()
  if library.notebook.notes.is_empty() and not @has_begun.value and not @is_incomplete {
    save(sample_notebook(Clock.now()))
  }

  @has_begun.set(true)
  @is_ready = true
}

// The history goes, since undoing would erase another tab's work.
fn load() {
  latest = @records.all.map((_, saved) => @waiting.latest(saved))
  library.show(from_saved(latest))
  history.clear()
}

// Only the notes that differ are written, and the browser stores all of them or none.
pub fn save(take next: Notebook) {
  save_corrections()
  if @records.is_saved and not keep_saved_names.running { @waiting.start_over(library.notebook) }

  for id, _ in library.notebook.notes {
    if not next.notes.has(id) { @records.remove("{id}") }
  }

  for id, note in next.notes {
    is_outdated = @records.all.get("{id}") is some(saved) and would_misread(saved, note, next)
    if is_outdated or library.notebook.notes.get(id) != note {
      @records.set("{id}", to_saved(note))
      @waiting.add(id)
    }
  }

  library.show(next)
}

// Whether a note that hasn't changed has to be saved anyway. A clash of names that was settled on
// loading has to last, since links may now rely on it. And a title that was dismissed by its note's
// id has to be written out before that note loses it.
fn would_misread(saved: SavedNote, note: Note, next: Notebook) -> Bool {
  saved.title != note.title.text
    or saved.other_names.size != note.other_names.size
    or saved.dismissed.any(id => next.notes.get(id)?.title != library.notebook.notes.get(id)?.title)
}

fn catch_up() {
  load()
  if not @records.is_saved { keep_saved_names() }
}

action keep_saved_names() {
  queue if running

  ids = copy @waiting.ids
  stored = await read_from_disk(ids) else return
  others = @records.all.values().filter(saved => not ids.has(saved.id))
  unsaved = ids.keys().filter_map(id => @records.all.get("{id}"))
  @waiting.correct(unsaved, from_saved(stored + others))
  load()
}

// `records` has the waiting notes in place of what's on disk, so this reads that for itself.
// Returns none if the browser won't let it.
fn read_from_disk(ids: Set<Int>) -> List<SavedNote>? {
  files = Map.of(try await Storage.files("notes/"), file => file)
  var stored = List<SavedNote>()
  for id in ids {
    text = try await Files.read_text(files.get("notes/{id}") else continue)
    if json.try_decode<SavedNote>(text) is some(saved) { stored.push(saved) }
  }

  stored
}

// If the old names went out while the disk was being read, there may be no next save to wait for.
task correct_now {
  run while @waiting.has_corrections() and not @records.has_failed

  save_corrections()
}

fn save_corrections() {
  for saved in @waiting.take_corrections() { @records.set("{saved.id}", saved) }
}

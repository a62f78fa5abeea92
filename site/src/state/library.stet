// The notebook that's open, which is saved in the browser as it changes.
import json
import storage
import extra/undo { History }
import ../rules/body { Body }
import ../rules/markdown { Section }
import ../rules/notebook { Note, Notebook }
import ../rules/overlaps { Mention }
import ../rules/saved { SavedNote, from_saved, to_saved }
import ../rules/suggestions { Titles, suggestions, with_link }
import ../rules/title { Title }
import ../rules/waiting { Waiting }

const sample: Str = embed "sample.md"

// The ids below this are the sample's.
const first_own_id = 1000

// `made_by` names the change that led to this version, as in "renaming “Fog”".
data Version { notebook: Notebook, made_by: Text = "" }

var present = Version { notebook: Notebook() }
var history = History<Version>.new(max_steps: 50)

// The note that's being typed in. All of one spell of typing is undone together.
var typing_in: Int? = none

var waiting = Waiting()

pub var is_ready = false
pub live notebook = @present.notebook
pub live titles = Titles(@notebook)

pub live is_sample =
  not @notebook.notes.is_empty() and @notebook.notes.all((id, _) => id < first_own_id)

pub live is_incomplete = @records.is_unavailable or not @records.unreadable.is_empty()
pub live can_undo = @history.can_undo()
pub live can_redo = @history.can_redo()

live records = storage.records<SavedNote>("notes", on.outside_change: catch_up())

// This tells a first visit from a notebook that has been emptied.
live has_begun = storage.slot("has-begun", false)

task open {
  await until not @records.is_loading
  load()
  if @notebook.notes.is_empty() and not @has_begun.value and not @is_incomplete {
    save(Version { notebook: sample_notebook(Clock.now()) })
  }

  @has_begun.set(true)
  @is_ready = true
}

pub fn note(id: Int) -> Note? { @notebook.notes.get(id) }

pub fn holder_of(name: Title) -> Note? { note(try @notebook.find(name)) }

// Returns the new note's id, which is random so that two tabs don't choose the same one.
pub fn create(title: Title) -> Int {
  blank = Note { id: new_id(), title, body: Body(""), edited: Clock.now() }
  change("creating “{title.text}”", (edit next) => next.add(blank))
  blank.id
}

pub fn write(id: Int, text: Str) {
  var next = copy @notebook
  next.write(id, text, Clock.now())
  if @typing_in != id { @history.record(@present) }
  save(Version { notebook: next, made_by: "writing in {quoted(id)}" })
  @typing_in = id
}

pub fn finish_typing() { @typing_in = none }

pub fn add_name(id: Int, name: Title) {
  change("adding the name “{name.text}”", (edit next) => next.add_name(id, name))
}

pub fn remove_name(id: Int, name: Title) {
  change("removing the name “{name.text}”", (edit next) => next.remove_name(id, name))
}

pub fn rename(id: Int, title: Title, keeps_old_title: Bool) {
  change(
    "renaming {quoted(id)}",
    (edit next) => next.rename(id, title, keeps_old_title: keeps_old_title),
  )
}

pub fn merge(from: Int, into: Int, keeps_old_title: Bool) {
  now = Clock.now()
  change(
    "merging {quoted(from)}",
    (edit next) => next.merge(from, into, now, keeps_old_title: keeps_old_title),
  )
}

// Takes the note as it was when she was asked. If another tab has changed it since, this deletes
// nothing and returns false.
pub fn remove(seen: Note) -> Bool {
  if note(seen.id) != seen { return false }
  change("deleting {quoted(seen.id)}", (edit next) => next.remove(seen.id))
  true
}

// The same, for the whole notebook.
pub fn remove_all(seen: Notebook) -> Bool {
  if @notebook != seen { return false }
  change("deleting every note", (edit next) => next = Notebook())
  true
}

// Returns the number of notes that were new, and of their other names that were left off.
pub fn add_sections(sections: [Section]) -> (Int, Int) {
  (count, now) = (@notebook.notes.size, Clock.now())
  var left_off = 0
  change(
    "importing",
    (edit next) => left_off = markdown.add_sections(edit next, sections, new_id(), now),
  )

  (@notebook.notes.size - count, left_off)
}

pub fn accept(id: Int, mention: Mention) {
  source = note(id) else return

  // Another tab may have changed the text since the suggestion was drawn.
  if not suggestions(source, @titles).has(mention) { return }
  text = with_link(source.body.text, mention)
  change("linking to {quoted(mention.target)}", (edit next) => next.write(id, text, Clock.now()))
}

pub fn set_ticked(id: Int, open: Size, is_ticked: Bool) {
  verb = if is_ticked { "ticking" } else { "unticking" }
  change(
    "{verb} a task in {quoted(id)}",
    (edit next) => next.set_ticked(id, open, is_ticked, Clock.now()),
  )
}

pub fn dismiss(id: Int, name: Title) {
  dismissed = @notebook.notes[id].dismissed + [name]
  change("dismissing “{name.text}”", (edit next) => next.set_dismissed(id, dismissed))
}

pub fn restore_dismissed(id: Int) {
  change("bringing back suggestions", (edit next) => next.set_dismissed(id, []))
}

// Returns the name of the change that was undone.
pub fn step_back() -> Text? {
  var version = copy @present
  undone = copy version.made_by
  if not @history.undo(edit version) { return none }
  save(version)
  undone
}

// Returns the name of the change that was made again.
pub fn step_forward() -> Text? {
  var version = copy @present
  if not @history.redo(edit version) { return none }
  save(version)
  @present.made_by
}

fn change<E>(made_by: Str, make_change: fn(edit Notebook) fails E) {
  var next = copy @notebook
  make_change(edit next)
  if next == @notebook { return }
  @history.record(@present)
  save(Version { notebook: next, made_by })
}

fn quoted(id: Int) -> Text { "“{@notebook.notes[id].title.text}”" }

fn new_id() -> Int { first_own_id + Random.below(1_000_000_000_000) }

fn catch_up() {
  load()
  if not @records.is_saved { keep_saved_names() }
}

action keep_saved_names() {
  queue if running

  ids = copy @waiting.ids
  stored = await read_from_disk(ids) else return
  others = @records.all.values().filter(saved => not ids.has(saved.id))
  unsaved = ids.keys().filter_map(id => @records.all.get("{id}"))
  @waiting.correct(unsaved, from_saved(stored + others))
  load()
}

// `records` has the waiting notes in place of what's on disk, so this reads that for itself.
// Returns none if the browser won't let it.
fn read_from_disk(ids: Set<Int>) -> List<SavedNote>? {
  files = Map.of(try await Storage.files("notes/"), file => file)
  var stored = List<SavedNote>()
  for id in ids {
    text = try await Files.read_text(files.get("notes/{id}") else continue)
    if json.try_decode<SavedNote>(text) is some(saved) { stored.push(saved) }
  }

  stored
}

// If the old names went out while the disk was being read, there may be no next save to wait for.
task correct_now {
  run while @waiting.has_corrections() and not @records.has_failed

  save_corrections()
}

fn save_corrections() {
  for saved in @waiting.take_corrections() { @records.set("{saved.id}", saved) }
}

// The history goes, since undoing would erase another tab's work.
fn load() {
  latest = @records.all.map((_, saved) => @waiting.latest(saved))
  @present = Version { notebook: from_saved(latest) }
  @history.clear()
  finish_typing()
}

// Only the notes that differ are written, and the browser stores all of them or none.
fn save(take next: Version) {
  save_corrections()
  if @records.is_saved and not keep_saved_names.running { @waiting.start_over(@notebook) }

  for id, _ in @notebook.notes {
    if not next.notebook.notes.has(id) { @records.remove("{id}") }
  }

  for id, note in next.notebook.notes {
    is_outdated =
      @records.all.get("{id}") is some(saved) and would_misread(saved, note, next.notebook)
    if is_outdated or @notebook.notes.get(id) != note {
      @records.set("{id}", to_saved(note))
      @waiting.add(id)
    }
  }

  @present = next
  finish_typing()
}

// Whether a note that hasn't changed has to be saved anyway. A clash of names that was settled on
// loading has to last, since links may now rely on it. And a title that was dismissed by its note's
// id has to be written out before that note loses it.
fn would_misread(saved: SavedNote, note: Note, next: Notebook) -> Bool {
  saved.title != note.title.text
    or saved.other_names.size != note.other_names.size
    or saved.dismissed.any(id => next.notes.get(id)?.title != @notebook.notes.get(id)?.title)
}

// Its ids are fixed, so two tabs that open at once don't each add a copy.
fn sample_notebook(now: Moment) -> Notebook {
  var filled = Notebook()
  for index, section in markdown.read_sections("sample.md", sample) {
    Section { title, other_names, body, .. } = section
    filled.add(Note { id: index + 1, title, body, edited: now - 7h * index })
    for name in other_names { filled.add_name(index + 1, name) }
  }

  filled
}

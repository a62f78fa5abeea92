// Every change that the writer can make to the open notebook. Each is saved, and can be undone.
import ../rules/body { Body }
import ../rules/importing
import ../rules/markdown { Section }
import ../rules/notebook { Note, Notebook }
import ../rules/overlaps { Mention }
import ../rules/suggestions { suggestions, with_link }
import ../rules/title { Title }
import ./history
import ./library
import ./sample { first_own_id }
import ./saving

// Returns the new note's id, which is random so that two tabs don't choose the same one.
pub fn create(title: Title) -> Int {
  blank = Note { id: new_id(), title, body: Body(""), edited: Clock.now() }
  change("creating “{title.text}”", (edit next) => next.add(blank))
  blank.id
}

pub fn write(id: Int, text: Str) {
  var next = copy library.notebook
  next.write(id, text, Clock.now())
  history.record_typing(id, "writing in {quoted(id)}")
  saving.save(next)
}

pub fn add_name(id: Int, name: Title) {
  change("adding the name “{name.text}”", (edit next) => next.add_name(id, name))
}

pub fn remove_name(id: Int, name: Title) {
  change("removing the name “{name.text}”", (edit next) => next.remove_name(id, name))
}

pub fn rename(id: Int, title: Title, keeps_old_title: Bool) {
  change(
    "renaming {quoted(id)}",
    (edit next) => next.rename(id, title, keeps_old_title: keeps_old_title),
  )
}

pub fn merge(from: Int, into: Int, keeps_old_title: Bool) {
  now = Clock.now()
  change(
    "merging {quoted(from)}",
    (edit next) => next.merge(from, into, now, keeps_old_title: keeps_old_title),
  )
}

// Takes the note as it was when she was asked. If another tab has changed it since, this deletes
// nothing and returns false.
pub fn remove(seen: Note) -> Bool {
  if library.note(seen.id) != seen { return false }
  change("deleting {quoted(seen.id)}", (edit next) => next.remove(seen.id))
  true
}

// The same, for the whole notebook.
pub fn remove_all(seen: Notebook) -> Bool {
  if library.notebook != seen { return false }
  change("deleting every note", (edit next) => next = Notebook())
  true
}

// Returns the number of notes that were new, and of their other names that were left off.
pub fn add_sections(sections: [Section]) -> (Int, Int) {
  (count, now) = (library.notebook.notes.size, Clock.now())
  var left_off = 0
  change(
    "importing",
    (edit next) => left_off = importing.add_sections(edit next, sections, new_id(), now),
  )

  (library.notebook.notes.size - count, left_off)
}

pub fn accept(id: Int, mention: Mention) {
  source = library.note(id) else return

  // Another tab may have changed the text since the suggestion was drawn.
  if not suggestions(source, library.name_index).has(mention) { return }
  text = with_link(source.body.text, mention)
  change("linking to {quoted(mention.target)}", (edit next) => next.write(id, text, Clock.now()))
}

pub fn set_ticked(id: Int, open: Size, is_ticked: Bool) {
  verb = if is_ticked { "ticking" } else { "unticking" }
  change(
    "{verb} a task in {quoted(id)}",
    (edit next) => next.set_ticked(id, open, is_ticked, Clock.now()),
  )
}

pub fn dismiss(id: Int, name: Title) {
  dismissed = library.notebook.notes[id].dismissed + [name]
  change("dismissing “{name.text}”", (edit next) => next.set_dismissed(id, dismissed))
}

pub fn restore_dismissed(id: Int) {
  change("bringing back suggestions", (edit next) => next.set_dismissed(id, []))
}

// Returns the name of the change that was undone.
pub fn undo() -> Text? {
  (earlier, undone) = try history.step_back()
  saving.save(earlier)
  undone
}

// Returns the name of the change that was made again.
pub fn redo() -> Text? {
  (later, redone) = try history.step_forward()
  saving.save(later)
  redone
}

fn change<E>(made_by: Str, make_change: fn(edit Notebook) fails E) {
  var next = copy library.notebook
  make_change(edit next)
  if next == library.notebook { return }
  history.record(made_by)
  saving.save(next)
}

fn quoted(id: Int) -> Text { "“{library.notebook.notes[id].title.text}”" }

fn new_id() -> Int { first_own_id + Random.below(1_000_000_000_000) }

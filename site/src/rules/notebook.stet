// The notes, and every change that can be made to them.
import ./body { Body }
import ./title { Title }

pub data Note { key id: Int, title: Title, body: Body, edited: Moment }

pub type Refusal = title_taken | id_taken | no_such_note

pub type Notebook { pub readonly notes: Map<Int, Note> }
  claim every id, note in @notes { note.id == id }
  // A link never has two notes that it could lead to.
  claim every id, note in @notes {
    every other_id, other in @notes { id == other_id or not note.title.matches(other.title) }
  }

pub fn Notebook.new() -> Notebook { Notebook { notes: Map() } }

// The note that a link with this title leads to.
pub fn Notebook.find(self, title: Title) -> Int? {
  claim if result is some(id) {
    @notes.has(id) and @notes[id].title.matches(title)
  } else {
    every _, note in @notes { not note.title.matches(title) }
  }

  for id, note in @notes {
    if note.title.matches(title) { return id }
  }

  none
}

pub fn Notebook.add(edit self, note: Note) {
  claim succeeds == (not (old @notes).has(note.id) and (old self).find(note.title) is none)
  claim if fails { identical(self, old self) } else { @notes.get(note.id) == note }
  claim every id: Int { id == note.id or @notes.get(id) == (old @notes).get(id) }

  if @find(note.title) is not none { fail Refusal.title_taken }
  if @notes.has(note.id) { fail Refusal.id_taken }
  @notes[note.id] = note
}

pub fn Notebook.write(edit self, id: Int, text: Str, now: Moment) {
  claim succeeds == (old @notes).has(id)
  claim if succeeds { @notes[id].body.text == text }
  claim every other: Int { other == id or @notes.get(other) == (old @notes).get(other) }

  edit note = @notes.get(id) else fail Refusal.no_such_note
  note.body = Body(text)
  note.edited = now
}

// Links to the note stay as they were written, and lead to a note that's yet to be written.
pub fn Notebook.remove(edit self, id: Int) {
  claim not @notes.has(id)
  claim every other: Int { other == id or @notes.get(other) == (old @notes).get(other) }

  _ = @notes.swap_remove(id)
}

// Figures and lists about the whole notebook.
import fields
import extra/text_order
import ./backlinks { backlinks }
import ./connections { Citing, Suggestion, citing, suggested_in }
import ./notebook { Note, Notebook }
import ./reading { first_sentence }
import ./suggestions { Titles }
import ./trail { Place, place_titled }

pub data Row { id: Int, title: Text, opening: Text, backlinks: Int, cites: Int, edited: Moment }
pub Row is fields.Fields

// A title that has links but no note.
pub data Unwritten { place: Place, sources: List<Citing> }

pub fn alphabetical(notebook: Notebook) -> List<Note> {
  var notes = notebook.notes.values()
  text_order.sort_by(edit notes, note => note.title.text)
  notes
}

pub fn rows(notebook: Notebook) -> List<Row> {
  notebook.notes.map((id, note) => Row {
    id,
    title: note.title.text,
    opening: first_sentence(note.body),
    backlinks: backlinks(notebook, note.title).size,
    cites: Set.of(note.body.links.map(link => link.title.folded)).size,
    edited: note.edited,
  })
}

pub fn missing_links(notebook: Notebook, titles: Titles) -> List<Suggestion> {
  alphabetical(notebook).flat_map(note => suggested_in(notebook, titles, note))
}

// Those that the most notes are waiting for come first.
pub fn unwritten(notebook: Notebook) -> List<Unwritten> {
  var seen = Set.of(notebook.notes.map((_, note) => note.title.folded))
  var found = List<Unwritten>()
  for note in alphabetical(notebook) {
    for link in note.body.links {
      if not seen.add(link.title.folded) { continue }
      found.push(Unwritten {
        place: place_titled(notebook, link.title),
        sources: citing(notebook, link.title),
      })
    }
  }

  found.sorted_by(title => -title.sources.size)
}

// The notes that have no link to or from anything but themselves.
pub fn unconnected(notebook: Notebook) -> List<Note> {
  alphabetical(notebook).filter(note => {
    note.body.links.all(link => link.title.matches(note.title))
      and backlinks(notebook, note.title).all(backlink => backlink.source == note.id)
  })
}

// Figures and lists about the whole notebook.
import fields
import extra/text_order
import ./backlinks { backlinks }
import ./connections { Citing, Suggestion, citing, pages_cited, suggested_in }
import ./holders { Holders }
import ./notebook { Note, Notebook }
import ./sentences { first_sentence }
import ./suggestions { NameIndex }
import ./trail { Place, place_titled }

pub data Row { id: Int, title: Text, opening: Text, backlinks: Int, cites: Int, edited: Moment }
pub Row is fields.Fields

// A title that has links but no note.
pub data Unwritten { place: Place, sources: List<Citing> }

pub fn alphabetical(notebook: Notebook) -> List<Note> {
  var notes = notebook.notes.values()
  text_order.sort_by(edit notes, note => note.title.text)
  notes
}

pub fn rows(notebook: Notebook) -> List<Row> {
  holders = Holders(notebook)
  notebook.notes.map((id, note) => Row {
    id,
    title: note.title.text,
    opening: first_sentence(note.body),
    backlinks: backlinks(notebook, note.names()).size,
    cites: Set.of(pages_cited(notebook, holders, note.body)).size,
    edited: note.edited,
  })
}

pub fn missing_links(notebook: Notebook, name_index: NameIndex) -> List<Suggestion> {
  alphabetical(notebook).flat_map(note => suggested_in(notebook, name_index, note))
}

// Those that the most notes are waiting for come first.
pub fn unwritten(notebook: Notebook) -> List<Unwritten> {
  holders = Holders(notebook)
  var found = List<Unwritten>(), listed = Set<Text>()
  for note in alphabetical(notebook) {
    for link in note.body.links {
      if holders.find(link.title) is not none or not listed.add(link.title.folded) { continue }
      found.push(Unwritten {
        place: place_titled(notebook, link.title),
        sources: citing(notebook, [link.title]),
      })
    }
  }

  found.sorted_by(title => -title.sources.size)
}

// The notes that have no link to or from anything but themselves.
pub fn unconnected(notebook: Notebook) -> List<Note> {
  alphabetical(notebook).filter(note => {
    note.body.links.all(link => note.is_called(link.title))
      and backlinks(notebook, note.names()).all(backlink => backlink.source == note.id)
  })
}

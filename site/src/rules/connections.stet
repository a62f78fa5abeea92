// What goes on each side of a note.
import extra/text_order
import ./backlinks { backlinks }
import ./body { Body }
import ./notebook { Note, Notebook }
import ./reading { Sentence, first_sentence, sentence_of_link }
import ./title { Title }
import ./trail { Place, place_of, place_titled }

// A note that cites this one, with a sentence for each of its links here.
pub data Citing { key id: Int, place: Place, sentences: List<Sentence> }

// A note that this one cites. `links` has the position of each link to it.
pub data Cited { key folded: Text, place: Place, opening: Text, links: List<Int> }

pub fn citing(notebook: Notebook, title: Title) -> List<Citing> {
  var sources = backlinks(notebook, title)
    .group_by(backlink => backlink.source)
    .map((id, group) => {
      note = notebook.notes[id]
      sentences = group.map(backlink => sentence_of_link(note.body, backlink.link))
      Citing { id, place: place_of(note), sentences }
    })

  text_order.sort_by(edit sources, source => source.place.title)
  sources
}

// In the order that they're first cited.
pub fn cited(notebook: Notebook, body: Body) -> List<Cited> {
  positions = List.filled_by(body.links.size, index => Int(index))
  positions.group_by(index => body.links[index].title.folded).map((folded, links) => {
    place = place_titled(notebook, body.links[links[0]].title)
    opening = place.id.map(id => first_sentence(notebook.notes[id].body)) else ""
    Cited { folded, place, opening, links }
  })
}

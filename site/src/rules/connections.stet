// What goes on each side of a note.
import extra/text_order
import ./backlinks { backlinks }
import ./body { Body }
import ./notebook { Note, Notebook }
import ./overlaps { Mention }
import ./reading { Sentence, first_sentence, sentence_of_link, sentence_of_mention }
import ./suggestions { Titles, suggestions }
import ./title { Title, fold }
import ./trail { Place, place_of, place_titled }

// A note that cites this one, with a sentence for each of its links here.
pub data Citing { key id: Int, place: Place, sentences: List<Sentence> }

// A note that this one cites. `links` has the position of each link to it.
pub data Cited { key folded: Text, place: Place, opening: Text, links: List<Int> }

// A sentence in `source` that has the title of `target` without brackets.
pub data Suggestion {
  source_id: Int,
  source: Place,
  target: Place,
  mention: Mention,
  sentence: Sentence,
}

pub data ChangedLine { source: Text, before: Text, after: Text }

pub fn citing(notebook: Notebook, title: Title) -> List<Citing> {
  var sources = backlinks(notebook, title)
    .group_by(backlink => backlink.source)
    .map((id, group) => {
      note = notebook.notes[id]
      sentences = group.map(backlink => sentence_of_link(note.body, backlink.link))
      Citing { id, place: place_of(note), sentences }
    })

  text_order.sort_by(edit sources, source => source.place.title)
  sources
}

// In the order that they're first cited.
pub fn cited(notebook: Notebook, body: Body) -> List<Cited> {
  positions = List.filled_by(body.links.size, index => Int(index))
  positions.group_by(index => body.links[index].title.folded).map((folded, links) => {
    place = place_titled(notebook, body.links[links[0]].title)
    opening = place.id.map(id => first_sentence(notebook.notes[id].body)) else ""
    Cited { folded, place, opening, links }
  })
}

pub fn suggested_in(notebook: Notebook, titles: Titles, source: Note) -> List<Suggestion> {
  suggestions(source, titles)
    .map(mention => describe(source, place_of(notebook.notes[mention.target]), mention))
}

// The suggestions in `sources` for the note that has this id and title.
pub fn suggested_for(sources: [Note], titles: Titles, id: Int, title: Title) -> List<Suggestion> {
  target = Place { id, title: title.text }
  var found = List<Suggestion>()
  for source in sources {
    // Most notes can be ruled out without splitting them into words.
    if not fold(source.body.text).contains(title.folded) { continue }
    for mention in suggestions(source, titles) {
      if mention.target == id { found.push(describe(source, target, mention)) }
    }
  }

  text_order.sort_by(edit found, suggestion => suggestion.source.title)
  found
}

// The lines that would change if the links to `from` were written as `to`.
pub fn relinked_lines(notebook: Notebook, from: Title, to: Title) -> List<ChangedLine> {
  var changed = List<ChangedLine>()
  for source in citing(notebook, from) {
    body = notebook.notes[source.id].body
    relinked = body.relinked(from, to)
    lines = relinked.text.lines()
    for index, before in body.text.lines() {
      if before == lines[index] { continue }
      changed.push(ChangedLine { source: source.place.title, before, after: lines[index] })
    }
  }

  changed
}

fn describe(source: Note, target: Place, mention: Mention) -> Suggestion {
  Suggestion {
    source_id: source.id,
    source: place_of(source),
    target,
    mention,
    sentence: sentence_of_mention(source.body, mention),
  }
}

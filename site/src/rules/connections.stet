// What goes on each side of a note.
import extra/text_order
import ./backlinks { Backlink, backlinks, cites, links_to, once_if }
import ./body { Body }
import ./holders { Holders }
import ./notebook { Note, Notebook }
import ./overlaps { Mention }
import ./sentences { Sentence, first_sentence, sentence_of_link, sentence_of_mention }
import ./suggestions { NameIndex, mention_count, spells_its_target, suggestions }
import ./title { Title, fold }
import ./trail { Place, place_of, place_titled }

// A note that cites this one, with a sentence for each of its links here. `links` has their
// positions.
pub data Citing { key id: Int, place: Place, links: List<Size>, sentences: List<Sentence> }

// A note that this one cites. `links` has the position of each link to it, by any name.
pub data Cited { key folded: Text, place: Place, opening: Text, links: List<Int> }

// A sentence in `source` that has a name of `target` without brackets.
pub data Suggestion {
  source_id: Int,
  source: Place,
  target: Place,
  mention: Mention,
  sentence: Sentence,
}

pub fn citing(notebook: Notebook, names: [Title]) -> List<Citing> {
  // Every note that links to any of the names has one card, and that card has each such link once.
  claim every backlink: Backlink {
    if links_to(notebook, backlink, names) {
      any card in result { card.id == backlink.source }
    }
  }

  claim result.all_distinct(card => card.id)
  claim every card in result { has_each_link_once(card, notebook, names) }
  claim every card in result { quotes_its_links(card, notebook) }

  found = backlinks(notebook, names)
  groups = found.group_by(backlink => backlink.source)
  prove every backlink: Backlink { found.has(backlink) == links_to(notebook, backlink, names) } by {
    count_of_positive(found, backlink)
  }

  prove every backlink: Backlink {
    if links_to(notebook, backlink, names) { groups.has(backlink.source) }
  }

  var cards = List<Citing>()
  for id, group in groups {
    // No note that's still to come has a card, so none gets two.
    invariant every card in cards { not _rest.has(card.id) }
    invariant cards.all_distinct(card => card.id)
    invariant every done, _ in groups {
      _rest.has(done) or any card in cards { card.id == done }
    }

    // A group has all of its note's backlinks, so a card is complete as soon as it's made.
    invariant every card in cards { has_each_link_once(card, notebook, names) }
    invariant every card in cards { quotes_its_links(card, notebook) }

    prove group.size > 0 and group == found.filter(backlink => backlink.source == id)
    next = card_of(notebook, id, group)
    proof grouping_keeps_counts(found, id)
    prove every link: Size {
      next.links.count_of(link) == found.count_of(Backlink { source: id, link })
    }

    prove has_each_link_once(next, notebook, names)
    cards.push(next)
  }

  cards.sort_by(card => text_order.sort_key(card.place.title))
  cards
}

pub spec fn has_each_link_once(card: Citing, notebook: Notebook, names: [Title]) -> Bool {
  notebook.notes.get(card.id) is some(note) and card.links.size > 0 and every link: Size {
    card.links.count_of(link) == once_if(cites(note, link, names))
  }
}

// Says that the card is headed by its note's title, and has the sentence of each of its links.
pub spec fn quotes_its_links(card: Citing, notebook: Notebook) -> Bool {
  notebook.notes.get(card.id) is some(note)
    and card.place.is_of(card.id, note.title)
    and card.sentences.size == card.links.size
    and every index, link in card.links {
      card.sentences[index] == sentence_of_link(note.body, link)
    }
}

fn card_of(notebook: Notebook, id: Int, group: [Backlink]) -> Citing {
  claim result.id == id and result.links == group.map(backlink => backlink.link)
  claim quotes_its_links(result, notebook)

  note = notebook.notes[id]
  links = group.map(backlink => backlink.link)
  sentences = links.map(link => sentence_of_link(note.body, link))
  Citing { id, place: place_of(note), links, sentences }
}

proof fn grouping_keeps_counts(found: [Backlink], id: Int) {
  spec links = found.filter(backlink => backlink.source == id).map(backlink => backlink.link)
  claim every link: Size {
    links.count_of(link) == found.count(backlink => backlink.source == id and backlink.link == link)
  }
}

// In the order that they're first cited.
pub fn cited(notebook: Notebook, body: Body) -> List<Cited> {
  pages = pages_cited(notebook, Holders(notebook), body)
  positions = List.filled_by(body.links.size, index => Int(index))
  positions.group_by(index => pages[index]).map((folded, links) => {
    place = place_titled(notebook, body.links[links[0]].title)
    opening = place.id.map(id => first_sentence(notebook.notes[id].body)) else ""
    Cited { folded, place, opening, links }
  })
}

// The folded title of the page that each link leads to, whether or not it's written.
pub fn pages_cited(notebook: Notebook, holders: Holders, body: Body) -> List<Text> {
  body.links.map(link => {
    id = holders.find(link.title) else return link.title.folded
    notebook.notes[id].title.folded
  })
}

pub fn suggested_in(notebook: Notebook, name_index: NameIndex, source: Note) -> List<Suggestion> {
  claim result.map(card => card.mention) == suggestions(source, name_index)
  claim every card in result {
    notebook.notes.get(card.mention.target) is some(target) and presents(card, source, target.title)
  }

  // The words that a card offers to link are a name of the note that it shows.
  claim if name_index.are_from(notebook) {
    every card in result { spells_its_target(source.body.text, card.mention, notebook) }
  }

  suggestions(source, name_index)
    .map(mention => describe(source, notebook.notes[mention.target].title, mention))
}

// The suggestions in `sources` for the note that has this id and these names, its title first.
pub fn suggested_for(
  sources: [Note],
  name_index: NameIndex,
  id: Int,
  names: [Title],
) -> List<Suggestion> {
  require names.size > 0

  // Each is a suggestion that its own note has too.
  claim every card in result { card.mention.target == id }
  claim every card in result {
    any source in sources {
      suggestions(source, name_index).has(card.mention) and presents(card, source, names[0])
    }
  }

  // None is left out, unless `may_mention` rules out its note by mistake.
  claim every source in sources {
    if may_mention(source, names) {
      every mention in suggestions(source, name_index) {
        mention.target != id
          or any card in result { card.source_id == source.id and card.mention == mention }
      }
    }
  }

  var found = List<Suggestion>()
  for done, source in sources {
    invariant every earlier in sources[..done] {
      if may_mention(earlier, names) {
        every mention in suggestions(earlier, name_index) {
          mention.target != id
            or any card in found { card.source_id == earlier.id and card.mention == mention }
        }
      }
    }

    if not may_mention(source, names) { continue }
    found.append(cards_for(source, name_index, id, names[0]))
  }

  found.sort_by(card => text_order.sort_key(card.source.title))
  found
}

fn cards_for(source: Note, name_index: NameIndex, id: Int, title: Title) -> List<Suggestion> {
  claim result.map(card => card.mention)
    == suggestions(source, name_index).filter(mention => mention.target == id)
  claim every card in result { presents(card, source, title) }

  suggestions(source, name_index)
    .filter(mention => mention.target == id)
    .map(mention => describe(source, title, mention))
}

// How often the note's title appears without brackets, whether or not it's suggested there.
pub fn times_mentioned(notebook: Notebook, name_index: NameIndex, note: Note) -> Int {
  notebook.notes.values()
    .filter(source => may_mention(source, [note.title]))
    .sum(source => mention_count(source.body, name_index, note.title))
}

// Most notes can be ruled out without splitting them into words.
fn may_mention(source: Note, names: [Title]) -> Bool {
  text = fold(source.body.text)
  names.any(name => text.contains(name.folded))
}

// Says that the card names the notes at both ends of its mention, and quotes its sentence.
pub spec fn presents(card: Suggestion, source: Note, target: Title) -> Bool {
  card.source_id == source.id
    and card.source.is_of(source.id, source.title)
    and card.target.is_of(card.mention.target, target)
    and card.sentence == sentence_of_mention(source.body, card.mention)
}

fn describe(source: Note, target: Title, mention: Mention) -> Suggestion {
  claim result.mention == mention and presents(result, source, target)

  Suggestion {
    source_id: source.id,
    source: place_of(source),
    target: Place { id: mention.target, title: target.text },
    mention,
    sentence: sentence_of_mention(source.body, mention),
  }
}

import ./helpers {
  Scrap, dealt_to, notebook_of, notebook_with, scrap_note_counts, scrap_titles, text_from, titled,
}
import ./plain

test "cards are in the order of their titles, and a card's sentences in reading order" {
  notebook = notebook_of([
    ("Day 10", "[Fog]"),
    ("Fog", "[Bell] [fog]"),
    ("Écueil", "[Fog]"),
    ("day 9", "[FOG]. [Bell]. [fog]."),
    ("Bell", "fog"),
  ])
  cards = citing(notebook, [titled("Fog")])
  expect cards.map(card => card.place.title) == ["day 9", "Day 10", "Écueil", "Fog"]
  expect cards[0].sentences.map(sentence => sentence.focus) == ["FOG", "fog"]
}

test "each link is on one card in each margin, and both name the right notes" (
  scraps: List<Scrap>,
) {
  count = each(scrap_note_counts[0], scrap_note_counts[1])
  notebook = notebook_with(text_from(scraps), count: count)
  links = plain.links(text_from(scraps))
  targets = cited(notebook, notebook.notes[1].body)
  expect targets.sum(target => target.links.size) == links.size
  for index, link in links {
    id = dealt_to(link.title, count)
    alike = links.filter(
      other => plain.is_same_title(other.title, link.title)
        or (id is not none and dealt_to(other.title, count) == id)
    )
    [target] = targets.filter(it => it.links.has(index)) else panic("a link has one card")
    expect target.place.id == id and target.links.size == alike.size
    expect plain.is_same_title(
      target.place.title,
      id.map(it => scrap_titles[it - 1]) else link.title,
    )

    // The links on a card share their backlinks, so those are worked out once.
    if link != alike[0] { continue }
    names = id.map(it => notebook.notes[it].names()) else [titled(target.place.title)]
    [source] = citing(notebook, names) else panic("one note has links")
    expect source.id == 1
    expect source.sentences.map(sentence => sentence.focus) == alike.map(other => other.title)
  }
}

test "a note is mentioned without a link just where another could link to it" (
  scraps: List<Scrap>,
  is_dismissed: Bool,
) {
  count = each(scrap_note_counts[0], scrap_note_counts[1])
  var notebook = notebook_with(text_from(scraps), count: count)
  if is_dismissed {
    notebook.set_dismissed(1, [titled("Fog bell"), titled("Don")])
  }

  (name_index, notes) = (NameIndex(notebook), notebook.notes.values())
  could_link = suggested_in(notebook, name_index, notebook.notes[1])
  for id, note in notebook.notes {
    expect suggested_for(notes, name_index, id, note.names())
      == could_link.filter(suggestion => suggestion.target.id == id)
  }
}

// This runs out of time if each quotation reads the whole note.
test "an index of 3,000 lines is quoted in every margin" {
  index = "The [fog] hid the bell. Nobody rang it.\n".repeat(3000)
  notebook = notebook_of([("Index", index), ("Fog", ""), ("Bell", "")])
  (name_index, notes) = (NameIndex(notebook), notebook.notes.values())
  link = Sentence { before: "The ", focus: "fog", after: " hid the bell." }
  expect citing(notebook, [titled("Fog")])[0].sentences == List.filled(3000, link)

  mention = Sentence { before: "The fog hid the ", focus: "bell", after: "." }
  could_link = suggested_in(notebook, name_index, notes[0])
  expect could_link.map(card => card.sentence) == List.filled(3000, mention)
  expect suggested_for(notes, name_index, 3, [titled("Bell")]) == could_link
}

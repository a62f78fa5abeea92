import ./helpers { Scrap, notebook_of, notebook_with, text_of, titled }

test "cards are in the order of their titles, and a card's sentences in reading order" {
  notebook = notebook_of([
    ("Day 10", "[Fog]"),
    ("Fog", "[Bell] [fog]"),
    ("Écueil", "[Fog]"),
    ("day 9", "[FOG]. [Bell]. [fog]."),
    ("Bell", "fog"),
  ])
  cards = citing(notebook, titled("Fog"))
  expect cards.map(card => card.place.title) == ["day 9", "Day 10", "Écueil", "Fog"]
  expect cards[0].sentences.map(sentence => sentence.focus) == ["FOG", "fog"]
}

test "a note is mentioned without a link just where another could link to it" (
  scraps: List<Scrap>,
  is_dismissed: Bool,
) {
  var notebook = notebook_with(text_of(scraps))
  if is_dismissed { notebook.set_dismissed(1, [3, 6]) }
  (titles, notes) = (Titles(notebook), notebook.notes.values())
  could_link = suggested_in(notebook, titles, notebook.notes[1])
  for id, note in notebook.notes {
    expect suggested_for(notes, titles, id, note.title)
      == could_link.filter(suggestion => suggestion.target.id == id)
  }
}

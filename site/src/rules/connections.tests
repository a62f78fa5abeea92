import ./helpers { notebook_of, titled }

test "cards are in the order of their titles, and a card's sentences in reading order" {
  notebook = notebook_of([
    ("Day 10", "[Fog]"),
    ("Fog", "[Bell] [fog]"),
    ("Écueil", "[Fog]"),
    ("day 9", "[FOG]. [Bell]. [fog]."),
    ("Bell", "fog"),
  ])
  cards = citing(notebook, titled("Fog"))
  expect cards.map(card => card.place.title) == ["day 9", "Day 10", "Écueil", "Fog"]
  expect cards[0].sentences.map(sentence => sentence.focus) == ["FOG", "fog"]
}

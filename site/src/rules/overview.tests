import ./helpers { notebook_of }

test "a link to itself doesn't connect a note, and one in either direction does" {
  notebook = notebook_of([("Echo", "[Echo]"), ("Fog", "[Bell]"), ("Bell", ""), ("Alone", "fog")])
  expect unconnected(notebook).map(note => note.title.text) == ["Alone", "Echo"]
}

test "the unwritten title that most notes cite comes first, and only once" {
  notebook = notebook_of([("A", "[Gull] [Gull] [Gull] [Reef] [B]"), ("B", "[reef]")])
  expect unwritten(notebook).map(title => title.place.title) == ["Reef", "Gull"]
}

test "the lists take a link by another name for a link to that note" {
  notebook = notebook_of([
    ("Ada Rae|Ada", ""),
    ("Log", "[Ada] [Ada Rae] [Reef]"),
    ("Echo|Me", "[me]"),
    ("Tam Rae|Tam", ""),
    ("Boat", "[Tam]"),
  ])
  expect rows(notebook).map(row => (row.backlinks, row.cites))
    == [(2, 0), (0, 2), (1, 1), (1, 0), (0, 1)]
  expect unwritten(notebook).map(title => title.place.title) == ["Reef"]
  expect unconnected(notebook).map(note => note.title.text) == ["Echo"]
}

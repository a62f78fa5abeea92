import ./helpers { notebook_of, titled }

test "each link has its own backlink, even in the same sentence or the same note" {
  notebook = notebook_of([("Fog", "[Bell] in [fog]."), ("Bell", "[Fog] on [FOG], but not fog.")])
  expect backlinks(notebook, [titled("Fog")]) == [
    Backlink { source: 1, link: 1 },
    Backlink { source: 2, link: 0 },
    Backlink { source: 2, link: 1 },
  ]
}

test "a title has its backlinks before its note is written" {
  notebook = notebook_of([("Fog", "It hid the [Reef].")])
  expect backlinks(notebook, [titled("Reef")]) == [Backlink { source: 1, link: 0 }]
  expect backlinks(notebook, [titled("Fog")]) == []
}

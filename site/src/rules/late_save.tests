import ./helpers { names_of, notebook_of }

// The names that note 1 is saved with. Each list has the names of notes 1, 2 and so on.
fn late(waiting: Str, was: [Str], now: [Str]) -> Text {
  (before, saved) = (notebook_of(was.map(it => (it, ""))), notebook_of(now.map(it => (it, ""))))
  names_of(with_saved_names(notebook_of([(waiting, "")]).notes[1], before, saved))
}

test "a late change to some names leaves the rest as they were saved" {
  expect late("Haze|Haar", ["Fog|Haar"], ["Fog|Fret"]) == "Haze|Fret"
  expect late("Fog|Smirr", ["Fog|Haar"], ["Mist|Haar|Fret"]) == "Mist|Fret|Smirr"
  expect late("Fog|HAAR", ["Fog|Haar"], ["Mist|Haar"]) == "Mist|HAAR"
}

test "of two renames, the later save wins" {
  expect late("Haze", ["Fog"], ["Mist"]) == "Haze"
  expect late("FOG", ["Fog"], ["Mist|Fog"]) == "FOG"
}

test "a name that one tab adds and the other makes the title is just the title" {
  expect late("Fog|Mist", ["Fog"], ["Mist"]) == "Mist"
  expect late("Mist", ["Fog"], ["Fog|Mist"]) == "Mist"
}

test "a late change gives way to a name that another tab has given out" {
  expect late("Mist|Haar", ["Fog", "Reef"], ["Fog", "Mist|Haar|Mist (2)"]) == "Mist (3)"
}

test "a name can still move between two notes that are both waiting" {
  expect late("Reef", ["Fog", "Reef"], ["Fog", "Reef", "Log"]) == "Reef"
}

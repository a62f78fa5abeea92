import ./helpers { notebook_of }

test "the closest title comes first" {
  notebook = notebook_of([("Sea fog", ""), ("Fög bell", ""), ("Tower", "fog"), ("Fog", "")])
  expect by_title(notebook, " FOG").map(place => place.title) == ["Fog", "Fög bell", "Sea fog"]
  expect by_title(notebook, "").size == 4
}

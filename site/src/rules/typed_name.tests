import ./helpers { notebook_of, titled }

test "a typed name is blank, has brackets, is taken or is free" {
  notebook = notebook_of([("Fog|Haar", "")])
  expect TypedName(each("", " \u{a0}"), notebook) == :blank
  expect TypedName(each("[Fog]", " ]"), notebook) == :has_brackets
  expect TypedName(" haar ", notebook) == :taken(titled("haar"), notebook.notes[1])
  expect TypedName(" Mist ", notebook) == :free(titled("Mist"))
}

test "in a rename, a note's own names are free, and another note's aren't" {
  notebook = notebook_of([("Fog|Haar", ""), ("Bell", "")])
  name = each("FOG", "Haar")
  expect TypedName(name, notebook, renaming: 1) == :free(titled(name))
  expect TypedName(name, notebook, renaming: 2) == :taken(titled(name), notebook.notes[1])
}

import ./helpers { Scrap, notebook_of, text_of }
import ./reading { passages }

test "the closest title comes first" {
  notebook = notebook_of([("Sea fog", ""), ("Fög bell", ""), ("Tower", "fog"), ("Fog", "")])
  expect by_title(notebook, " FOG").map(place => place.title) == ["Fog", "Fög bell", "Sea fog"]
  expect by_title(notebook, "").size == 4
}

test "each line that a reader sees can be searched for, and so can what was typed" (
  scraps: List<Scrap>,
) {
  notebook = notebook_of([("Draft", text_of(scraps))])
  var shown = ""
  for passage in passages(notebook.notes[1].body, []) {
    match passage {
      :words(text) | :suggestion(text, _) => shown.add(text)
      :link(_, title) => shown.add(title.text)
    }
  }

  // A search that has a bracket is for the text as it was typed.
  seen = shown.replace("[", "\n").replace("]", "\n")
  for line in "{seen}\n{text_of(scraps)}".lines() {
    if line.bytes.any(byte => byte is 'a'..='z') { expect hits(notebook, line, 8).size == 1 }
  }
}

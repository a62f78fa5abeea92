import ./helpers { Scrap, notebook_of, text_from }
import ./passages { passages, words_of }

test "the closest title comes first" {
  notebook = notebook_of([("Sea fog", ""), ("Fög bell", ""), ("Tower", "fog"), ("Fog", "")])
  expect by_name(notebook, " FOG").map(hit => hit.name()) == ["Fog", "Fög bell", "Sea fog"]
  expect by_name(notebook, "").size == 4
}

test "each name is offered, but a search shows a note once" {
  notebook = notebook_of([("Ada Rae|Adie|Miss Ada|Ada", "Ada."), ("Adam", ""), ("Tam|Nomad", "")])
  expect by_name(notebook, "ad").map(hit => hit.name())
    == ["Ada Rae", "Adam", "Adie", "Ada", "Miss Ada", "Nomad"]
  expect hits(notebook, "ada", 8).map(hit => (hit.place.title, hit.other_name))
    == [("Ada Rae", some("Ada")), ("Adam", none)]
}

test "each line that a reader sees can be searched for, and so can what was typed" (
  scraps: List<Scrap>,
) {
  notebook = notebook_of([("Draft", text_from(scraps))])
  var shown = ""
  for passage in passages(notebook.notes[1].body, []) {
    match passage {
      :words(text) | :suggestion(text, _) => shown.add(text)
      :link(_, title) => shown.add(title.text)
      :task(_, line) => shown.add("\n{words_of(line)}")
    }
  }

  // A search that has a bracket is for the text as it was typed.
  seen = shown.replace("[", "\n").replace("]", "\n")
  for line in "{seen}\n{text_from(scraps)}".lines() {
    if line.bytes.any(byte => byte is 'a'..='z') { expect hits(notebook, line, 8).size == 1 }
  }
}

fn found_in(text: Str, typed: Str) -> Text? {
  sentence = try (try hits(notebook_of([("Jobs", text)]), typed, 8).first()).sentence
  "{sentence.before}<{sentence.focus}>{sentence.after}"
}

test "a box is only found by a search that has a bracket" {
  expect found_in("- [x] Sweep", "x") is none
  expect found_in("- [x] Sweep\n- [ ] Wax", "x") == "☐ Wa<x>"
  expect found_in("* [x] x x", "x x") == "☑ <x x>"
  expect found_in("- [x] Sweep\n- [ ] Wax", "[ ]") == "<☐> Wax"
}

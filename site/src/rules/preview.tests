import ./helpers { Scrap, notebook_of, text_from, titled }
import ./plain

test "each line that will change is shown once, by its note's title and then in order" (
  scraps: List<Scrap>,
) {
  text = text_from(scraps)
  notebook = notebook_of([("Fog", text), ("Day 10", text), ("day 9", text)])
  var expected = List<ChangedLine>()
  for source_id in [3, 2, 1] {
    source = notebook.notes[source_id].title.text
    for line, before in text.split('\n').list() {
      after = plain.relinked(before, "Fog", "FOG")
      if after != before {
        expected.push(ChangedLine { source_id, source, line, before, after })
      }
    }
  }

  expect relinked_lines(notebook, titled("Fog"), titled("FOG")) == expected
}

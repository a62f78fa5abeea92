import ./helpers { notebook_of, titled, today }

table Bit   | text: Str {
  heading   | "# "
  backslash | "\\"
  new_line  | "\n"
  link      | "[Fog]"
  word      | "é"
}

test "what's exported is imported unchanged" (bits: List<Bit>) {
  text = bits.map(bit => "{bit.text}").join("")
  notebook = notebook_of([("Fog", text), ("# Bell", text)])
  expect read_sections("notes.md", write(notebook.notes.values()))
    == [Section { title: titled("Fog"), text }, Section { title: titled("# Bell"), text }]
}

// Leaves out the marks that Markdown uses to begin a note and to set it apart.
fn words_of(text: Str) -> List<u8> {
  text.bytes.filter(byte => byte is not '#' | ' ' | '\\' | '\n')
}

test "every word of a file is imported, once and in order" (bits: List<Bit>) {
  contents = bits.map(bit => "{bit.text}").join("")
  sections = read_sections("#.md", contents)
  expect sections.flat_map(section => words_of(section.title.text + section.text))
    == words_of(contents)
}

test "a file gives the same notes however its lines end" (bits: List<Bit>) {
  contents = bits.map(bit => "{bit.text}").join("")
  expect read_sections("notes.md", contents.replace("\n", each("\r\n", "\r")))
    == read_sections("notes.md", contents)
}

test "a file with no heading is one note, named after the file" {
  expect read_sections("Fog [draft].v2.txt", "Thick.\r\nCold.")
    == [Section { title: titled("Fog (draft).v2"), text: "Thick.\nCold.", has_heading: false }]
  expect read_sections("empty.md", "\n") == []
}

test "importing twice adds nothing more, and a clash gets a number" {
  var notebook = notebook_of([("Fog", "Thick.")])
  for index, text in ["Thick.", "Thin.", "Thin.", "Gone."] {
    add_section(edit notebook, Section { title: titled("Fog"), text }, 10 + index, today)
  }

  expect notebook.notes.values().map(note => note.title.text) == ["Fog", "Fog (2)", "Fog (3)"]
  expect notebook.notes.values().map(note => note.body.text) == ["Thick.", "Thin.", "Gone."]
}

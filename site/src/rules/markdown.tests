import ./helpers { notebook_of, titled }

table Bit   | text: Str {
  heading   | "# "
  backslash | "\\"
  new_line  | "\n"
  link      | "[Fog]"
  word      | "é"
  names     | "Also called: [Fog]"
  ticked    | "- [X]"
  unticked  | "\t* [ ] "
}

test "what's exported is imported unchanged" (bits: List<Bit>) {
  text = bits.map(bit => "{bit.text}").join("")
  notebook = notebook_of([("Fog", text), ("# Bell|Gong|# A, b", text)])
  expect read_sections("notes.md", write(notebook.notes.values())) == [
    Section { title: titled("Fog"), body: Body(text) },
    Section {
      title: titled("# Bell"),
      other_names: [titled("# A, b"), titled("Gong")],
      body: Body(text),
    },
  ]
}

// Leaves out the marks that Markdown uses to begin a note and to set it apart.
fn words_of(text: Str) -> List<u8> {
  text.bytes.filter(byte => byte is not '#' | ' ' | '\\' | '\n')
}

test "every word of a file is imported, once and in order" (bits: List<Bit>) {
  contents = bits.map(bit => "{bit.text}").join("")
  sections = read_sections("#.md", contents)
  expect sections.flat_map(section => {
    names = section.other_names.map(name => "[{name.text}]").join("")
    words_of(
      section.title.text
        + (if names == "" { "" } else { "Also called:" })
        + names
        + section.body.text
    )
  }) == words_of(contents)
}

test "a file gives the same notes however its lines end" (bits: List<Bit>) {
  contents = bits.map(bit => "{bit.text}").join("")
  expect read_sections("notes.md", contents.replace("\n", each("\r\n", "\r")))
    == read_sections("notes.md", contents)
}

test "a file with no heading is one note, named after the file" {
  expect read_sections("Fog [draft].v2.txt", "Thick.\r\nCold.") == [
    Section { title: titled("Fog (draft).v2"), body: Body("Thick.\nCold."), has_heading: false },
  ]
  expect read_sections("empty.md", "\n") == []
}

test "only a list of names in brackets, straight after a heading, gives other names" {
  expect read_sections("a.md", "# Ada Rae\r\nAlso called:[ Ada ]  [Rae, Miss] \r\nThorough.") == [
    Section {
      title: titled("Ada Rae"),
      other_names: [titled("Ada"), titled("Rae, Miss")],
      body: Body("Thorough."),
    },
  ]

  line = each(
    "Also called:",
    "Also called: Ada",
    "Also called: [Ada] at home",
    "Also called: [A] or [B]",
    "Also called: [[Ada]]",
  )
  expect read_sections("a.md", "# Card\n{line}")
    == [Section { title: titled("Card"), body: Body(line) }]
}

test "anywhere else, a list of names is text" {
  line = "Also called: [Tam]"
  sections = read_sections("a.md", "{line}\n# A\n\n{line}\n# B\nAlso called: [Bee]\n{line}")
  expect sections.map(section => (section.other_names.size, section.body.text))
    == [(0, line), (0, line), (1, line)]
}

import ./helpers { names_of, notebook_of, titled, today }
import ./markdown { read_sections, write }
import ./plain

test "importing twice adds nothing more, and a clash gets a number" {
  var notebook = notebook_of([("Fog", "Thick.")])
  for index, text in ["Thick.", "Thin.", "Thin.", "Gone."] {
    _ = add_sections(
      edit notebook,
      [Section { title: titled("Fog"), body: Body(text) }],
      10 + index,
      today,
    )
  }

  expect notebook.notes.values().map(note => note.title.text) == ["Fog", "Fog (2)", "Fog (3)"]
  expect notebook.notes.values().map(note => note.body.text) == ["Thick.", "Thin.", "Gone."]
}

// The notes that these files add to a notebook, and then any count of names that were left off.
// Each file has a name and its contents.
fn added(notes: [(Str, Str)], files: [(Str, Str)]) -> List<Text> {
  var notebook = notebook_of(notes)
  sections = files.flat_map(((name, contents)) => read_sections(name, contents))
  left_off = add_sections(edit notebook, sections, 100, today)
  notebook.notes.values()[notes.size..].map(note => "{names_of(note)}: {note.body.text}")
    + if left_off > 0 { ["{left_off} left off"] } else { [] }
}

test "links to a title that comes twice follow the first heading" {
  files = [("Fog.md", "Tags.\n# Fog\nFirst.\n# Fog\nSecond."), ("Boat.md", "[fog]")]
  expect added([], files) == ["Fog (2): Tags.", "Fog: First.", "Fog (3): Second.", "Boat: [fog]"]
  expect added([("Fog", "Mine.")], files)
    == ["Fog (2): Tags.", "Fog (3): First.", "Fog (4): Second.", "Boat: [Fog (3)]"]
  expect added([("Fog", "Second.")], files)
    == ["Fog (2): Tags.", "Fog (3): First.", "Boat: [Fog (3)]"]
}

test "a link that gets a number isn't then taken for a link to that title" {
  file = "# Fog\nThin.\n# Fog (2)\nThick.\n# Boat\n[Fog] [Fog (2)]"
  expect added([("Fog", "Mine."), ("Fog (2)", "Thin.")], [("notes.md", file)])
    == ["Fog (2) (2): Thick.", "Boat: [Fog (2)] [Fog (2) (2)]"]
}

test "a note that has a number is there already, even once its title is free" {
  expect added([("Fog (3)", "Thin.")], [("Fog.md", "Thin."), ("Boat.md", "[fog]")])
    == ["Boat: [Fog (3)]"]
}

test "two notes that read alike stay two, though one's title is the other's with a number" {
  expect added([("Fog (2)", "")], [("notes.md", "# Fog\n# Fog (2)\n# Boat\n[Fog]")])
    == ["Fog: ", "Boat: [Fog]"]
}

test "a number that this import wouldn't write makes a different note" {
  expect added([("Log", "[Act (2)]")], [("Log.md", "[Act]")]) == ["Log (2): [Act]"]
  expect added([(each("Fog (1)", "Fog (02)", "Fog (b)", "Fog(2)"), "Thin.")], [("Fog.md", "Thin.")])
    == ["Fog: Thin."]
}

test "a second pair of brackets that this import wouldn't write makes a different note" {
  expect added([("Fog", "[[Fog]]")], [("Fog.md", "[Fog]")]) == ["Fog (2): [Fog (2)]"]
  expect added([("Fog (2)", "[[Fog (2)]]")], [("Fog.md", "[Fog]")]) == ["Fog: [Fog]"]
}

test "in the files, a name goes to the note with that title, or else to the first that lists it" {
  file =
    "# A\nAlso called: [Fog] [Mist] [mist] [a]\n# B\nAlso called: [MIST]\n[fog] [mist]\n# Fog\n"
  expect added([], [("a.md", file)]) == ["A|Mist: ", "B: [fog] [mist]", "Fog: ", "2 left off"]
  expect added([("A|Fog|Mist", "Mine.")], [("a.md", file)])
    == ["A (2): ", "B: [Fog (2)] [A (2)]", "Fog (2): ", "3 left off"]
}

test "a number doesn't take another name, here or in the files" {
  file = "# Fog\nThin.\n# Haar\nAlso called: [Fog (3)]\n[Fog] [Fog (3)]"
  expect added([("Mist|Fog|Fog (2)", "Thin.")], [("a.md", file)])
    == ["Fog (4): Thin.", "Haar|Fog (3): [Fog (4)] [Fog (3)]"]
}

test "a note that's there already gains no names, and new links by one that it lacks get its title" {
  file =
    "# Ada Rae\nAlso called: [Ada] [Miss Rae]\n# Log\nAlso called: [Miss Rae]\n[ada] [miss rae]"
  expect added([("ADA RAE|Ada", "")], [("a.md", file)]) == ["Log: [ada] [ADA RAE]", "1 left off"]
  expect added([("Ada Rae (2)", ""), ("Log", "[Ada Rae] [Ada Rae (2)]")], [("a.md", file)]) == []
}

test "an import rewrites no box, and turns no link into one" {
  file = "# x\nAlso called: [Tam]\n# Jobs\n- [x] Ask [x]\n- [Tam] rows"
  expect added([("x", "Mine.")], [("a.md", file)])
    == ["x (2)|Tam: ", "Jobs: - [x] Ask [x (2)]\n- [Tam] rows"]
  jobs = "- [x] Ask [x]\n- [[x]] rows"
  expect added([("x", "")], [("a.md", file)]) == ["Jobs: {jobs}"]
  expect added([("x", ""), ("Jobs", jobs)], [("a.md", file)]) == []
}

test "a note that the files have twice gets the names of both" {
  file = "# Fog\nAlso called: [Mist] [Bell]\n# Fog\nAlso called: [Haar] [Mist] [Bell]\n"
  expect added([("Bell", "")], [("a.md", file)]) == ["Fog|Mist|Haar: ", "1 left off"]
}

// There are few titles and wordings, so that notes often clash, and are often there already.
table Name  | text: Str {
  fog       | "Fog"
  small_fog | "fog"
  fog_2     | "Fog (2)"
  fog_3     | "Fog (3)"
  bell      | "Bell"
  gong      | "Gong"
}

data Draft {
  name: Name,
  other_names: List<Name>,
  has_heading: Bool,
  is_revised: Bool,
  links: List<Name>,
} where links.size <= 3 and other_names.size <= 2

type Import = List<Draft> where it.size <= 6

fn Draft.text_with(self, links: [Text]) -> Text {
  (if @is_revised { "New" } else { "Old" }) + links.map(link => " fog [{link}].").join("")
}

fn Draft.section(self) -> Section {
  text = @text_with(@links.map(name => "{name.text}"))
  other_names = @other_names.map(name => titled(name.text))
  Section { title: titled(@name.text), other_names, body: Body(text), has_heading: @has_heading }
}

fn has_number(title: Str, name: Name) -> Bool {
  (stem, some(number)) = title.cut_last(' ') else return false
  plain.is_same_title(stem, name.text) and number.starts_with("(")
}

// The note that a link leads to in the files themselves.
fn meant_by(link: Name, drafts: [Draft]) -> Draft? {
  namesakes = drafts.filter(draft => plain.is_same_title(draft.name.text, link.text))
  listers =
    drafts.filter(draft => draft.other_names.any(name => plain.is_same_title(name.text, link.text)))
  (namesakes.sorted_by(draft => not draft.has_heading) + listers).first()
}

fn links_of(note: Note) -> List<Text> { plain.links(note.body.text).map(link => link.title) }

fn reads_as(note: Note, draft: Draft, drafts: [Draft]) -> Bool {
  links = links_of(note)
  if links.size != draft.links.size or note.body.text != draft.text_with(links) { return false }
  for index, name in draft.links {
    if links[index] == name.text { continue }
    title = (meant_by(name, drafts) else return false).name
    is_retitled = plain.is_same_title(links[index], title.text)
      and not plain.is_same_title(name.text, title.text)
    if not has_number(links[index], title) and not is_retitled { return false }
  }

  true
}

// A note that's the files' Fog (2) isn't their Fog as well.
fn origins(note: Note, drafts: [Draft]) -> List<Draft> {
  alike = drafts.filter(draft => reads_as(note, draft, drafts))
  namesakes = alike.filter(draft => plain.is_same_title(note.title.text, draft.name.text))
  if not namesakes.is_empty() { return namesakes }
  alike.filter(draft => has_number(note.title.text, draft.name))
}

fn keeps_its_links(note: Note, draft: Draft, drafts: [Draft], notebook: Notebook) -> Bool {
  for index, link in links_of(note) {
    meant = meant_by(draft.links[index], drafts) else continue
    id = notebook.find(titled(link)) else return false
    if not origins(notebook.notes[id], drafts).has(meant) { return false }
    if link != draft.links[index].text and notebook.find(titled(draft.links[index].text)) == id {
      return false
    }
  }

  true
}

// Drafts that agree in this are one note.
fn Draft.identity(self) -> (Text, Text) { (@name.text.lower_ascii(), @section().body.text) }

// Returns the number of names that should have been left off the `missing` drafts' notes.
fn check_names(was: Notebook, now: Notebook, drafts: [Draft], missing: [Draft]) -> Int {
  var given = Set<Text>(), left_off = Set<((Text, Text), Text)>()
  for draft in missing {
    for name in draft.other_names {
      owner = meant_by(name, drafts) else panic("a draft lists it")
      if plain.is_same_title(name.text, draft.name.text) { continue }
      if owner.identity() == draft.identity() and was.find(titled(name.text)) is none {
        expect now.find(titled(name.text)) is some(id) and origins(now.notes[id], drafts).has(draft)
        _ = given.add(name.text.lower_ascii())
      } else {
        _ = left_off.add((draft.identity(), name.text.lower_ascii()))
      }
    }
  }

  new_notes = now.notes.values().filter(note => not was.notes.has(note.id))
  expect new_notes.sum(note => note.other_names.size) == given.size
  left_off.size
}

fn as_exported(notebook: Notebook) -> List<(Text, List<Text>, Text)> {
  notebook.notes.values()
    .map(
      note => (note.title.text, note.other_names.map(name => name.text).sorted(), note.body.text)
    )
    .sorted()
}

fn check_import(edit notebook: Notebook, drafts: [Draft], first_id: Int) {
  was = copy notebook
  there = was.notes.values().flat_map(note => origins(note, drafts))
  sections = drafts.map(draft => draft.section())
  left_off = add_sections(edit notebook, sections, first_id, today)
  expect was.notes.all((id, note) => notebook.notes.get(id) == note)
  for draft in drafts {
    expect notebook.notes.any((_, note) => origins(note, drafts).has(draft))
  }

  missing = drafts.filter(draft => not there.has(draft))
  new_notes = notebook.notes.values().filter(note => not was.notes.has(note.id))
  expect new_notes.size == Set.of(missing.map(draft => draft.identity())).size
  expect left_off == check_names(was, notebook, drafts, missing)
  for note in new_notes {
    expect origins(note, drafts).any(draft => keeps_its_links(note, draft, drafts, notebook))
  }

  once = copy notebook
  expect add_sections(edit notebook, sections, first_id + 50, today) == 0 and notebook == once

  var restored = Notebook()
  exported = read_sections("notes.md", write(notebook.notes.values()))
  expect add_sections(edit restored, exported, 1, today) == 0
  expect as_exported(restored) == as_exported(notebook)
}

test "drawn imports keep their links and names, add just what's missing, and can be repeated" (
  first: Import,
  second: Import,
  third: Import,
  deleted: Name,
) {
  var notebook = Notebook()
  check_import(edit notebook, first, 100)
  check_import(edit notebook, second, 200)
  if notebook.find(titled(deleted.text)) is some(id) { notebook.remove(id) }
  check_import(edit notebook, second + third, 300)
}

import ./helpers { Scrap, names_of, notebook_of, text_from, titled, today }
import ./plain

test "a link finds its note, whatever its case" {
  notebook = notebook_of([("Fog", ""), ("Fog bell", "")])
  expect notebook.find(titled("fog BELL")) == 2
  expect notebook.find(titled("Bell")) is none
}

test "a title or an id that's in use is refused" {
  var notebook = notebook_of([("Fog", "")])
  note = Note { id: 2, title: titled("Bell"), body: Body(""), edited: today }
  expect notebook.add(Note { ..note, title: titled("FOG") }) fails Refusal.name_taken
  expect notebook.add(Note { ..note, id: 1 }) fails Refusal.id_taken
}

test "a note that has been removed can't be written in, and links to it stay" {
  var notebook = notebook_of([("Fog", ""), ("Bell", "Rung in [fog].")])
  notebook.remove(1)
  expect notebook.write(1, "Thick.", today) fails Refusal.no_such_note
  expect notebook.notes[2].body.text == "Rung in [fog]."
}

fn texts(notebook: Notebook) -> List<Text> {
  notebook.notes.values()
    .sorted_by(note => note.id)
    .map(note => "{names_of(note)}: {note.body.text}")
}

test "a rename rewrites the links, and leaves words and look-alikes alone" {
  var notebook = notebook_of([
    ("Fog", "See [Fog]."),
    ("Fog bell", "Fog! [ fog ], [[Fog]], [Fog bell], [Fog\n] and [Fog"),
  ])
  notebook.rename(1, titled("Haar"))
  expect texts(notebook)
    == ["Haar: See [Haar].", "Fog bell: Fog! [Haar], [[Haar]], [Fog bell], [Fog\n] and [Fog"]
}

test "a note can change the case of its title, but can't take another's" {
  var notebook = notebook_of([("fog", ""), ("Bell", "[fog]")])
  expect notebook.rename(1, titled("bell")) fails Refusal.name_taken
  notebook.rename(1, titled("Fog"))
  expect texts(notebook) == ["Fog: ", "Bell: [Fog]"]
}

test "a merge keeps both texts, and moves every link to the note that stays" {
  var notebook = notebook_of([
    ("Fog", "Also [haar]. An open [bracket"),
    ("Haar", "closes] here. See [fog]."),
    ("Bell", "Rung in [Haar], or haar."),
  ])
  expect notebook.merge(1, 1, today) fails Refusal.same_note
  notebook.merge(2, 1, today)
  expect texts(notebook) == [
    "Fog: Also [Fog]. An open [bracket\n\ncloses] here. See [fog].",
    "Bell: Rung in [Fog], or haar.",
  ]
}

test "the links in the text that moves still lead to their notes" {
  var notebook = notebook_of([("Fog", "[Bell]"), ("Haar", "[haar] [bell] [Reef]"), ("Bell", "")])
  notebook.merge(2, 1, today)
  expect notebook.notes[1].body.links.map(link => notebook.find(link.title)) == [3, 1, 3, none]
}

test "a rename does what replacing the bracketed title does" (scraps: List<Scrap>) {
  text = text_from(scraps)
  for title in ["Fog", "Café", "Fog bell", "x"] {
    for new_title in ["Sea fret", "X"] {
      var notebook = notebook_of([(title, ""), ("Other", text)])
      notebook.rename(1, titled(new_title))
      expect notebook.notes[2].body == Body(plain.relinked(text, title, new_title))
    }
  }
}

test "a merge neither makes, loses nor ticks a box" (first: List<Scrap>, second: List<Scrap>) {
  (from, into) = each((1, 2), (2, 1))
  halves = [text_from(first), text_from(second)]
  var notebook = notebook_of([("Fog", halves[0]), ("x", halves[1])])
  notebook.merge(from, into, today)
  body = notebook.notes[into].body
  expect body == Body(body.text)
  expect plain.ticks(body.text) == plain.ticks(halves[into - 1]) + plain.ticks(halves[from - 1])
}

test "a name that any note has can't be given out again, as a title or as another name" {
  var notebook = notebook_of([("Ada Rae|Ada", ""), ("Tam Rae|Tam", "")])
  taken = titled(each("ADA", "ada  rae"))
  expect notebook.find(taken) == 1
  expect notebook.add_name(each(1, 2), taken) fails Refusal.name_taken
  expect notebook.rename(2, taken) fails Refusal.name_taken

  note = Note { id: 3, title: titled("Bell"), body: Body(""), edited: today }
  expect notebook.add(Note { ..note, title: taken }) fails Refusal.name_taken
  expect notebook.add(Note { ..note, other_names: [taken] }) fails Refusal.name_taken
}

test "a name that's removed is free again, and the links by it stay" {
  var notebook = notebook_of([("Ada Rae|Ada|Miss Rae", ""), ("Log", "[Ada]")])
  notebook.remove_name(1, titled("Ada"))
  notebook.add_name(2, titled("ada"))
  expect texts(notebook) == ["Ada Rae|Miss Rae: ", "Log|ada: [Ada]"]
}

test "a rename leaves the links by other names alone, even by the one that becomes the title" {
  var notebook = notebook_of([("Ada Rae|Ada|Miss Rae", "[ada] [ada rae] [miss rae]")])
  notebook.rename(1, titled("ADA"))
  expect texts(notebook) == ["ADA|Miss Rae: [ada] [ADA] [miss rae]"]
}

test "a merged note has the other names of both" {
  var notebook = notebook_of([("Fog|Mist", "[mist]"), ("Haar|Sea fret", "[sea fret] [haar]")])
  notebook.merge(2, 1, today)
  expect texts(notebook) == ["Fog|Mist|Sea fret: [mist]\n\n[sea fret] [Fog]"]
}

fn dismissed_in(note: Note) -> List<Text> { note.dismissed.map(name => name.text) }

test "a dismissal stays with its name, and ends when the name leaves the notebook" {
  var notebook =
    notebook_of([("Log", ""), ("Will Gunn|Will|Bill", ""), ("Fog|Mist", ""), ("Haar|Fret", "")])
  notebook.set_dismissed(1, [2, 3, 4].flat_map(id => notebook.notes[id].names()))
  notebook.rename(2, titled("WILL"))
  notebook.merge(4, 3, today)
  expect dismissed_in(notebook.notes[1]) == ["Will", "Bill", "Fog", "Mist", "Fret"]
  notebook.remove_name(2, titled("Bill"))
  notebook.remove(3)
  expect dismissed_in(notebook.notes[1]) == ["Will"]
}

test "a title that's kept as another name stays dismissed, and a respelling keeps nothing" {
  var notebook =
    notebook_of([("Log", "[haar] [will]"), ("Will|Bill", ""), ("Fog", ""), ("Haar", "")])
  notebook.set_dismissed(1, [titled("Will"), titled("Haar")])
  notebook.set_dismissed(3, [titled("Haar")])
  notebook.rename(2, titled("Bill"), keeps_old_title: true)
  notebook.merge(4, 3, today, keeps_old_title: true)
  notebook.rename(3, titled("FOG"), keeps_old_title: true)
  expect texts(notebook) == ["Log: [FOG] [Bill]", "Bill|Will: ", "FOG|Haar: "]
  expect [1, 3].map(id => dismissed_in(notebook.notes[id])) == [["Will", "Haar"], []]
}

test "a tick changes one character and the date, and leaves the links and the other boxes" (
  scraps: List<Scrap>,
) {
  text = text_from(scraps)
  for index, box in plain.boxes(text).first_items(5) {
    var notebook = notebook_of([("Jobs", text)])
    titles = notebook.notes[1].body.links.map(link => link.title)
    notebook.set_ticked(1, Size(box.start + 2), not box.is_ticked, today + 1h)
    note = notebook.notes[1]
    mark = if box.is_ticked { " " } else { "x" }
    expect note.body.text == text[..box.start + 3] + mark + text[box.start + 4..]
    expect note.edited == today + 1h and note.body.links.map(link => link.title) == titles

    var expected = plain.ticks(text)
    expected[index] = not box.is_ticked
    expect plain.ticks(note.body.text) == expected
  }
}

test "only a box can be ticked" {
  var notebook = notebook_of([("Jobs", "- [x]'s")])
  expect notebook.set_ticked(1, each(0, 2, 99), false, today) fails Refusal.no_such_box
}

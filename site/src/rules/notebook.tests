import ./helpers { Scrap, notebook_of, text_of, titled, today }
import ./plain

test "a link finds its note, whatever its case" {
  notebook = notebook_of([("Fog", ""), ("Fog bell", "")])
  expect notebook.find(titled("fog BELL")) == 2
  expect notebook.find(titled("Bell")) is none
}

test "a title or an id that's in use is refused" {
  var notebook = notebook_of([("Fog", "")])
  note = Note { id: 2, title: titled("Bell"), body: Body(""), edited: today }
  expect notebook.add(Note { ..note, title: titled("FOG") }) fails Refusal.title_taken
  expect notebook.add(Note { ..note, id: 1 }) fails Refusal.id_taken
}

test "a note that has been removed can't be written in, and links to it stay" {
  var notebook = notebook_of([("Fog", ""), ("Bell", "Rung in [fog].")])
  notebook.remove(1)
  expect notebook.write(1, "Thick.", today) fails Refusal.no_such_note
  expect notebook.notes[2].body.text == "Rung in [fog]."
}

fn texts(notebook: Notebook) -> List<Text> {
  notebook.notes.values()
    .sorted_by(note => note.id)
    .map(note => "{note.title.text}: {note.body.text}")
}

test "a rename rewrites the links, and leaves words and look-alikes alone" {
  var notebook = notebook_of([
    ("Fog", "See [Fog]."),
    ("Fog bell", "Fog! [ fog ], [[Fog]], [Fog bell], [Fog\n] and [Fog"),
  ])
  notebook.rename(1, titled("Haar"))
  expect texts(notebook)
    == ["Haar: See [Haar].", "Fog bell: Fog! [Haar], [[Haar]], [Fog bell], [Fog\n] and [Fog"]
}

test "a note can change the case of its title, but can't take another's" {
  var notebook = notebook_of([("fog", ""), ("Bell", "[fog]")])
  expect notebook.rename(1, titled("bell")) fails Refusal.title_taken
  notebook.rename(1, titled("Fog"))
  expect texts(notebook) == ["Fog: ", "Bell: [Fog]"]
}

test "a merge keeps both texts, and moves every link to the note that stays" {
  var notebook = notebook_of([
    ("Fog", "Also [haar]. An open [bracket"),
    ("Haar", "closes] here. See [fog]."),
    ("Bell", "Rung in [Haar], or haar."),
  ])
  expect notebook.merge(1, 1, today) fails Refusal.same_note
  notebook.merge(2, 1, today)
  expect texts(notebook) == [
    "Fog: Also [Fog]. An open [bracket\n\ncloses] here. See [fog].",
    "Bell: Rung in [Fog], or haar.",
  ]
}

test "the links in the text that moves still lead to their notes" {
  var notebook = notebook_of([("Fog", "[Bell]"), ("Haar", "[haar] [bell] [Reef]"), ("Bell", "")])
  notebook.merge(2, 1, today)
  expect notebook.notes[1].body.links.map(link => notebook.find(link.title)) == [3, 1, 3, none]
}

test "a rename does what replacing the bracketed title does" (scraps: List<Scrap>) {
  text = text_of(scraps)
  title = each("Fog", "Café", "Fog bell")
  var notebook = notebook_of([(title, ""), ("Other", text)])
  notebook.rename(1, titled("Sea fret"))
  expect notebook.notes[2].body == Body(plain.relinked(text, title, "Sea fret"))
}

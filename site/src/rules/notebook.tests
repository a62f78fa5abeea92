import ./helpers { notebook_of, titled, today }

test "a link finds its note, whatever its case" {
  notebook = notebook_of([("Fog", ""), ("Fog bell", "")])
  expect notebook.find(titled("fog BELL")) == 2
  expect notebook.find(titled("Bell")) is none
}

test "a title or an id that's in use is refused" {
  var notebook = notebook_of([("Fog", "")])
  note = Note { id: 2, title: titled("Bell"), body: Body(""), edited: today }
  expect notebook.add(Note { ..note, title: titled("FOG") }) fails Refusal.title_taken
  expect notebook.add(Note { ..note, id: 1 }) fails Refusal.id_taken
}

test "a note that has been removed can't be written in, and links to it stay" {
  var notebook = notebook_of([("Fog", ""), ("Bell", "Rung in [fog].")])
  notebook.remove(1)
  expect notebook.write(1, "Thick.", today) fails Refusal.no_such_note
  expect notebook.notes[2].body.text == "Rung in [fog]."
}

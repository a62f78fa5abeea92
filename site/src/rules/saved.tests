import ./helpers { names_of, notebook_of, titled, today }

test "a notebook comes back as it was saved" {
  var notebook = notebook_of([("Fog|Mist", "See [Haar]."), ("Haar|Fret", "Cold."), ("Bell", "fog")])
  notebook.merge(2, 1, today)
  notebook.set_dismissed(3, [titled("Fog"), titled("Fret")])
  text = json.encode(notebook.notes.values().map(to_saved))
  expect from_saved(json.decode<List<SavedNote>>(text)) == notebook
}

test "two saved notes with one title are both kept" {
  first = SavedNote { id: 1, title: "Fog", text: "Thick.", edited: today }
  notebook = from_saved([SavedNote { ..first, id: 2, title: "fog" }, first])
  expect notebook.notes.values().map(note => note.title.text) == ["Fog", "fog (2)"]
}

test "two notes that an earlier version told apart by their spaces are both kept" {
  first = SavedNote { id: 1, title: "Fog bell", text: "Bronze.", edited: today }
  notebook = from_saved([first, SavedNote { ..first, id: 2, title: "Fog  bell" }])
  expect [1, 2].map(id => notebook.notes[id].title.text) == ["Fog bell", "Fog  bell (2)"]
}

test "a note that gets a number doesn't take another's title, and its links" {
  first = SavedNote { id: 1, title: "Fog", text: "", edited: today }
  notebook = from_saved([
    first,
    SavedNote { ..first, id: 2 },
    SavedNote { ..first, id: 3, title: "Fog (2)" },
  ])
  expect [1, 2, 3].map(id => notebook.notes[id].title.text) == ["Fog", "Fog (3)", "Fog (2)"]
}

test "a note that an earlier version saved with a blank title still opens" {
  saved = json.encode(SavedNote { id: 1, title: "\u{a0}", text: "Thick.", edited: today })
  note = from_saved([json.decode<SavedNote>(saved)]).notes[1]
  expect note.title.text == "Untitled" and note.body.text == "Thick."
}

test "a blank title doesn't take the title of a note that's called Untitled" {
  blank = SavedNote { id: 1, title: "\u{a0}", text: "", edited: today }
  notebook = from_saved([blank, SavedNote { ..blank, id: 2, title: "Untitled" }])
  expect [1, 2].map(id => notebook.notes[id].title.text) == ["Untitled (2)", "Untitled"]
}

test "of two notes that were given one name, the one that has it as its title or the first keeps it" {
  first = SavedNote { id: 1, title: "Fog", other_names: ["haar", "Mist"], text: "", edited: today }
  notebook =
    from_saved([SavedNote { ..first, id: 2, title: "Haar", other_names: ["MIST", "Fret"] }, first])
  expect [1, 2].map(id => names_of(notebook.notes[id])) == ["Fog|Mist", "Haar|Fret"]
}

test "a note that gets a number keeps its other names, and doesn't take another note's" {
  first = SavedNote { id: 1, title: "Fog", text: "", edited: today }
  notebook = from_saved([
    first,
    SavedNote { ..first, id: 2, other_names: ["Mist"] },
    SavedNote { ..first, id: 3, other_names: ["Fog (2)"] },
  ])
  expect [1, 2, 3].map(id => names_of(notebook.notes[id]))
    == ["Fog", "Fog (3)|Mist", "Fog (4)|Fog (2)"]
}

test "an earlier version's dismissals are of the titles that those notes have" {
  first = SavedNote { id: 1, title: "Log", text: "", edited: today }
  notebook = from_saved([
    SavedNote { ..first, dismissed: [2, 7] },
    SavedNote { ..first, id: 2, title: "Haar", other_names: ["Fret"] },
  ])
  expect notebook.notes[1].dismissed == [titled("Haar")]
}

import ./helpers { notebook_of, titled, today }

fn walk(notebook: Notebook, titles: [Str]) -> Trail {
  var trail = Trail()
  for title in titles {
    trail.arrive(notebook, place_titled(notebook, titled(title)), none)
  }

  trail
}

fn shown(trail: Trail, notebook: Notebook) -> List<Text> {
  trail.steps.map(step => step.title_in(notebook).text)
}

test "each move extends the trail, unless it goes nowhere" {
  notebook = notebook_of([("Fog", ""), ("Bell", "")])
  trail = walk(notebook, ["fog", "Bell", "bell", "Fog", " Reef "])
  expect shown(trail, notebook) == ["Fog", "Bell", "Fog", "Reef"] and trail.position == 3
}

test "retraced steps stay until she goes another way" {
  notebook = notebook_of([])
  var trail = walk(notebook, ["A", "B", "C"])
  trail.arrive(notebook, Place { id: none, title: "A" }, 0)
  trail.arrive(notebook, Place { id: none, title: each("B", "b") }, none)
  expect shown(trail, notebook) == ["A", "B", "C"] and trail.position == 1
  trail.arrive(notebook, Place { id: none, title: "D" }, none)
  expect shown(trail, notebook) == ["A", "B", "D"] and trail.position == 2
}

test "an address from another trail is a new step" {
  notebook = notebook_of([])
  var trail = walk(notebook, ["A", "B"])
  trail.arrive(notebook, Place { id: none, title: "C" }, each(0, 9))
  expect shown(trail, notebook) == ["A", "B", "C"]
}

test "a step follows its note through a rename and two merges" {
  var notebook = notebook_of([("Fret", ""), ("Haar", ""), ("Fog", "")])
  trail = walk(notebook, ["Fret"])
  notebook.rename(1, titled("Sea fret"))
  expect shown(trail, notebook) == ["Sea fret"]
  notebook.merge(1, 2, today)
  notebook.merge(2, 3, today)
  expect shown(trail, notebook) == ["Fog"]
}

test "a step follows a note that was written after the visit" {
  var trail = walk(notebook_of([]), ["Reef"])
  var notebook = notebook_of([("Reef", "")])
  trail.refresh(notebook, notebook.notes[1])
  notebook.rename(1, titled("Skerry"))
  expect shown(trail, notebook) == ["Skerry"]
}

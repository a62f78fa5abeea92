import ./helpers { notebook_of }

// A change to note 1's text is waiting. It was made when the note was called Fog.
fn waiting_for_fog() -> (Waiting, SavedNote) {
  var waiting = Waiting()
  waiting.start_over(notebook_of([("Fog", "")]))
  waiting.add(1)
  (waiting, to_saved(notebook_of([("Fog", "Thick.")]).notes[1]))
}

test "a correction has the names on disk and the waiting text, and is sent once" {
  var (waiting, record) = waiting_for_fog()
  waiting.correct([record], notebook_of([("Mist", "Thin.")]))
  correction = SavedNote { ..record, title: "Mist" }
  expect waiting.has_corrections() and waiting.latest(record) == correction
  expect waiting.take_corrections() == [correction] and waiting.take_corrections() == []
}

test "a correction goes if the other tab undoes its rename, and stays if it deletes the note" {
  var (waiting, record) = waiting_for_fog()
  waiting.correct([record], notebook_of([("Mist", "")]))
  if each(true, false) {
    waiting.correct([record], notebook_of([("Fog", "")]))
    expect not waiting.has_corrections()
  } else {
    waiting.correct([record], Notebook())
    expect waiting.latest(record).title == "Mist"
  }
}

test "a correction that was sent, and has to wait in its turn, isn't taken for a rename" {
  var (waiting, record) = waiting_for_fog()
  waiting.correct([record], notebook_of([("Mist", "")]))
  sent = waiting.take_corrections()
  waiting.correct(sent, notebook_of([("Haar", "")]))
  expect waiting.latest(sent[0]).title == "Haar"
}

import ./helpers { Scrap, notebook_with, text_from, titled }
import ./sentences { sentence_of_link, sentence_of_mention }
import ./suggestions { NameIndex, suggestions }

test "passages mark the links and the suggestions" {
  mention = Mention { start: 2, end: 6, target: 1, name: titled("Bell"), length: 4 }
  expect passages(Body("A bell in [[Fog]]."), [mention]) == [
    :words("A "),
    :suggestion("bell", mention),
    :words(" in "),
    :link(0, titled("Fog")),
    :words("."),
  ]
}

test "a task has the rest of its line, and its indent stays outside" {
  expect passages(Body("To do:\n  - [x] Ask [Tam]\n[Fog]"), []) == [
    :words("To do:\n  "),
    :task(Task { open: 11, end: 24, is_ticked: true }, [:words(" Ask "), :link(0, titled("Tam"))]),
    :words("\n"),
    :link(1, titled("Fog")),
  ]
}

// Links and suggestions are as they're quoted, and each box is as it was typed.
fn as_seen(body: Body, shown: [Passage]) -> Text {
  var seen = ""
  for passage in shown {
    match passage {
      :words(text) => seen.add(text)
      :suggestion(_, mention) => seen.add(sentence_of_mention(body, mention).focus)
      :link(index, _) => seen.add(sentence_of_link(body, index).focus)
      :task(task, line) =>
        seen.add(body.text[task.box_start()..task.box_end()] + as_seen(body, line))
    }
  }

  seen
}

test "a reader sees all of the text, apart from brackets" (scraps: List<Scrap>) {
  notebook = notebook_with(text_from(scraps))
  note = notebook.notes[1]
  shown = as_seen(note.body, passages(note.body, suggestions(note, NameIndex(notebook))))
  expect shown.replace("[", "").replace("]", "") == note.body.text.replace("[", "").replace("]", "")
}

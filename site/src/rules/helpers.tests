// What the rules' tests share.
import ./body { Body }
import ./notebook { Note, Notebook }
import ./title { Title }

pub const today = Moment.from_ms(1_800_000_000_000)

pub fn titled(text: Str) -> Title { Title.of(text) else panic("that isn't a title") }

// Takes each note's title and text, and numbers the notes from 1.
pub fn notebook_of(notes: [(Str, Str)]) -> Notebook {
  var notebook = Notebook()
  for index, (title, text) in notes {
    notebook.add(Note { id: index + 1, title: titled(title), body: Body(text), edited: today })
  }

  notebook
}

// Random text seldom has a link in it, so tests build their texts from these.
pub table Scrap | text: Str {
  open          | "["
  close         | "]"
  fog           | "fog"
  bell          | "Bell"
  fog_link      | "[Fog]"
  bell_link     | "[ bell]"
  cafe          | "café"
  space         | " "
  stop          | ". "
  new_line      | "\n"
}

pub fn text_of(scraps: [Scrap]) -> Text { scraps.map(scrap => "{scrap.text}").join("") }

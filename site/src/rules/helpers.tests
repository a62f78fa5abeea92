// What the rules' tests share.
import ./body { Body }
import ./notebook { Note, Notebook }
import ./plain
import ./title { Title }

pub const today = Moment.from_ms(1_800_000_000_000)

pub fn titled(text: Str) -> Title { Title.of(text) else panic("that isn't a title") }

// Takes each note's names and text, and numbers the notes from 1. The names are written as
// "Title|Other name|Another".
pub fn notebook_of(notes: [(Str, Str)]) -> Notebook {
  var notebook = Notebook()
  for index, (written, text) in notes {
    names = written.split('|').list().map(name => titled(name))
    notebook.add(Note { id: index + 1, title: names[0], body: Body(text), edited: today })
    for name in names[1..] { notebook.add_name(index + 1, name) }
  }

  notebook
}

// The note's names, written that way.
pub fn names_of(note: Note) -> Text { note.names().map(name => name.text).join("|") }

// Random text seldom has a link in it, so tests build their texts from these.
pub table Scrap | text: Str {
  open          | "["
  close         | "]"
  fog           | "fog"
  bell          | "Bell"
  fog_link      | "[Fog]"
  bell_link     | "[ bell]"
  cafe          | "café"
  space         | " "
  stop          | ". "
  new_line      | "\n"
  fog_bell      | "Fog bell"
  doubled_link  | "[[Fog]]"
  cafe_link     | "[CAFÉ]"
  split_cafe    | "Cafe\u{301}"
  accent        | "\u{301}"
  sharp_s       | "Straße"
  apostrophe    | "’s"
  don           | "Don"
  contraction   | " don’t"
  soft_hyphen   | "\u{ad}"
  lighthouse    | "灯台"
  kana          | "か"
  split_kana    | "か\u{3099}"
  wide_stop     | "。"
  emoji         | "❤\u{fe0f}"
  wave          | "🌊"
  hard_space    | "\u{a0}"
  order_mark    | "\u{feff}"
  windows_line  | "\r\n"
  address       | " Https://"
  tab           | "\t"
  wide_space    | "\u{3000}"
  spaced_bell   | " \u{202f}bell"
  spaced_link   | "[fog\t\u{2007}bell]"
  spaced_chain  | "bell.\u{a0}fog  Don"
  woman         | "👩"
  astronaut     | "👩\u{200d}🚀"
  joiner        | "\u{200d}"
  skin_tone     | "🏽"
  flag_letter   | "🇸"
  spain         | "🇪🇸"
  wales         | "🏴\u{e0067}\u{e0062}\u{e0077}\u{e006c}\u{e0073}\u{e007f}"
  bullet        | "\n- "
  star          | "* "
  ticked        | "[x] "
  capital_tick  | "[X]"
  unticked      | "[ ]"
  task          | "\n- [ ] "
  ticked_task   | "\n\t* [x] "
  cross         | "x "
  listed_link   | "\n- [Fog] "
  www           | "wWw."
  at            | "@"
  dot           | "."
  hyphen        | "-"
  domain        | "@fog.bell"
  email         | "don@fog.bell"
}

pub fn text_from(scraps: [Scrap]) -> Text { scraps.map(scrap => "{scrap.text}").join("") }

// Titles that scraps can spell, often in another way, and often so that they overlap.
pub const scrap_titles: List<Text> = [
  "Bell",
  "Fog",
  "Fog bell",
  "Bell. fog",
  "Bell's",
  "Don",
  "Don't fog",
  "Café",
  "cafe\u{301}'s",
  "STRASSE",
  "Straße.",
  "灯台",
  "台か",
  "か",
  "が",
  "🌊",
  "Fog     Don",
  "👩",
  "👩🏽",
  "🚀",
  "🇸🇪",
  "🏴",
  "X",
  "* fog",
]

// Those titles are dealt out in turn among this many notes, so with fewer some are other names.
pub const scrap_note_counts: List<Int> = [scrap_titles.size, 7]

// The id of the note that's dealt this title.
pub fn dealt_to(title: Str, count: Int) -> Int? {
  scrap_titles.find_where(other => plain.is_same_title(other, title)).map(at => Int(at) % count + 1)
}

// Note 1 has this text, and the others are empty.
pub fn notebook_with(text: Str, count: Int = scrap_titles.size) -> Notebook {
  var notebook = notebook_of(scrap_titles[..count].map(title => (title[..], "")))
  for at in count..scrap_titles.size { notebook.add_name(at % count + 1, titled(scrap_titles[at])) }

  notebook.write(1, text, today)
  notebook
}

// A notebook as one file that any editor can open, in which each note begins with "# Title".
import unicode
import ./body { Body }
import ./notebook { Note }
import ./title { Title }

// This begins the line straight after a heading, if that note has other names.
const names_label = "Also called:"

// One that has no heading is named after its file. `other_names` are just as the file lists them.
pub data Section {
  title: Title,
  other_names: List<Title> = [],
  body: Body,
  has_heading: Bool = true,
}

// A blank line always comes before a text, so its first line is never taken for a list of names.
pub fn write(notes: [Note]) -> Text {
  notes
    .map(note => "# {note.title.text}\n{names_line(note)}\n{escape(note.body.text)}\n\n")
    .join("")
}

// Any text before the first heading becomes a note that's named after the file.
pub fn read_sections(file_name: Str, contents: Str) -> List<Section> {
  var parts: List<(Title?, Text)> = [(none, "")]
  for line in contents.replace("\r\n", "\n").replace("\r", "\n").lines() {
    if heading(line) is some(title) {
      parts.push((title, ""))
    } else {
      parts[parts.size - 1].1.add("{unescape(line)}\n")
    }
  }

  if parts[0].1.is_blank() { _ = parts.remove(0) }
  parts.map(((title, text)) => {
    (first_line, rest) = text.cut('\n')
    other_names = if title is none { [] } else { listed_names(first_line) }
    Section {
      title: title else title_of_file(file_name),
      other_names,
      body: Body(without_margins(if other_names.is_empty() { text[..] } else { rest else "" })),
      has_heading: title is not none,
    }
  })
}

fn heading(line: Str) -> Title? { Title.typed(try line.strip_prefix("# ")) }

fn names_line(note: Note) -> Text {
  if note.other_names.is_empty() { return "" }
  names_label + note.also_called().map(name => " [{name.text}]").join("") + "\n"
}

// A line that has anything else in it lists no names, so that it stays as text.
fn listed_names(line: Str) -> List<Title> {
  list = Body(line.strip_prefix(names_label) else return [])
  if not list.tail.is_blank()
      or list.links.any(link => link.is_doubled or not link.before.is_blank()) {
    return []
  }

  list.links.map(link => Title.typed(link.title.text) else link.title)
}

fn title_of_file(name: Str) -> Title {
  stem = name.cut_last('.').0.replace("[", "(").replace("]", ")")
  Title.or_untitled(unicode.trim(stem))
}

fn without_margins(text: Str) -> Str { text.trim_prefix("\n").trim_suffix("\n").trim_suffix("\n") }

// A line of a note that looks like a heading gets a backslash, so that it doesn't begin a new note.
fn escape(text: Str) -> Text {
  text.split('\n')
    .list()
    .map(line => if needs_escape(line) { "\\{line}" } else { "{line}" })
    .join("\n")
}

fn unescape(line: Str) -> Str {
  if needs_escape(line) { line.trim_prefix("\\") } else { line }
}

fn needs_escape(line: Str) -> Bool { line.trim_start_chars(ascii_set("\\")).starts_with("# ") }

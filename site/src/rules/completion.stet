// Finishes a link that's being typed.
import ./tasks { has_box_at }
import ./title { ends_title }

// `before` ends with the opening bracket, and `after` is what will follow the finished link.
pub data OpenLink { before: Text, typed: Text, after: Text, closer: Text }

pub fn open_link(text: Str, caret: Int) -> OpenLink? {
  (head, rest) = (try text.slice(0, caret), try text.slice(caret, text.size))
  open = try head.bytes.find_last_where(ends_title)
  if head[open] != '[' or has_box_at(text, open) { return none }
  (before, typed) = (head[..open + 1], head[open + 1..])

  // If the caret is inside a finished link, all of its title counts as typed.
  if rest.bytes.find_where(ends_title) is some(close) and rest[close] == ']' {
    return OpenLink { before, typed: typed + rest[..close], after: rest[close + 1..], closer: "]" }
  }

  OpenLink { before, typed, after: rest, closer: if before.ends_with("[[") { "]]" } else { "]" } }
}

// The text up to the end of the finished link, which is where the caret goes.
pub fn OpenLink.finished_with(self, title: Str) -> Text {
  if @would_be_box(title) { "{@before}[{title}]]" } else { "{@before}{title}{@closer}" }
}

pub fn OpenLink.would_be_box(self, title: Str) -> Bool {
  has_box_at("{@before}{title}{@closer}{@after}", @before.size - 1)
}

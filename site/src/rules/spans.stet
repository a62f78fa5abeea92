// Where the links, the boxes and the words are in a text. Positions count bytes.
import unicode
import ./body { Body }
import ./tasks { Task, tasks }

// Testing for this first saves looking up most characters.
const first_accent: Char = '\u{300}'

// It's invisible, and marks where a word may be hyphenated, so it counts as an accent.
const soft_hyphen: Char = '\u{ad}'

pub data Span { start: Size, end: Size }

pub fn Span.has(self, at: Int) -> Bool { @start <= at < @end }

// Where each link is, with its brackets.
pub fn link_spans(body: Body) -> List<Span> {
  var spans = List<Span>(), at = 0
  for link in body.links {
    start = at + link.before.size
    at = start + link.title.text.size + if link.is_doubled { 4 } else { 2 }
    spans.push(Span { start, end: at })
  }

  spans
}

// Where a task's bullet and brackets are.
pub fn box_span(task: Task) -> Span { Span { start: task.box_start(), end: task.box_end() } }

// The links and the boxes, in reading order.
pub fn marked_spans(body: Body) -> List<Span> {
  (link_spans(body) + tasks(body.text).map(box_span)).sorted_by(span => span.start)
}

// The stretches of text before, between and after those.
pub fn prose_spans(body: Body) -> List<Span> {
  var spans = List<Span>(), start = 0
  for marked in marked_spans(body) {
    spans.push(Span { start, end: marked.start })
    start = marked.end
  }

  spans + [Span { start, end: body.text.size }]
}

// Splits text into the smallest parts that a title could begin or end with. Each is a word, a web
// address, an emoji or a mark of punctuation. An accent always stays with the character it's on.
pub fn tokens(text: Str) -> List<Span> {
  var spans = List<Span>(), is_in_word = false, is_in_address = false, emoji_end = 0
  for (start, char) in unicode.char_indices(text) {
    end = start + char.utf8_size()
    is_accent =
      char == soft_hyphen or (char >= first_accent and unicode.mark_category(char) is not none)
    is_contraction = char is '\'' | '’' and spells_not(text[..start], text[end..])
    is_letter = if is_accent or is_contraction { is_in_word } else { joins_word(char) }
    if char.is_space() {
      is_in_address = false
    } else if is_in_address
        or start < emoji_end
        or (is_in_word and is_letter)
        or (is_accent and spans.last()?.end == start) {
      spans[spans.size - 1].end = end
    } else {
      spans.push(Span { start, end })
      is_in_address = char is 'h' | 'H' and begins_address(text[start..])
      if begins_emoji(char) {
        emoji_end = start + unicode.first_graphemes(text[start..], 1).size
      }
    }

    is_in_word = is_letter
  }

  spans
}

// An apostrophe usually parts two words, as in "Don's" and "l'eau", but "don't" has no Don in it.
fn spells_not(before: Str, after: Str) -> Bool {
  before.bytes.last() is some('n' | 'N') and after.bytes.first() is some('t' | 'T')
}

// A phone gives an address a capital if it begins a sentence.
fn begins_address(text: Str) -> Bool {
  opening = text.first_bytes("https://".size).lower_ascii()
  opening.starts_with("http://") or opening.starts_with("https://")
}

// Each flag, joined emoji and emoji with a skin tone begins with such a symbol, unless it's newer
// than Stet's tables.
fn begins_emoji(char: Char) -> Bool { unicode.category(char) is :other_symbol | :unassigned }

// Thai, Japanese and Chinese have no spaces between words, so each character stands by itself.
fn joins_word(char: Char) -> Bool {
  unicode.is_word_char(char)
    and char is not '\u{e00}'..='\u{e7f}' | '\u{3040}'..='\u{30ff}' | '\u{3400}'..='\u{9fff}'
    and char is not '\u{f900}'..='\u{faff}' | '\u{20000}'..='\u{3ffff}'
}

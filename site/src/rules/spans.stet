// Where the links, the boxes and the words are in a text. Positions count bytes.
import unicode
import ./body { Body }
import ./tasks { Task, tasks }

// Testing for this first saves looking up most characters.
const first_accent: Char = '\u{300}'

// It's invisible, and marks where a word may be hyphenated, so it counts as an accent.
const soft_hyphen: Char = '\u{ad}'

// What the name in an e-mail address may have besides letters and digits (RFC 5322).
const name_signs = ".!#$%&'’*+-/=?^_`\{|}~"

pub data Span { start: Size, end: Size }

pub fn Span.has(self, at: Int) -> Bool { @start <= at < @end }

// Where each link is, with its brackets.
pub fn link_spans(body: Body) -> List<Span> {
  var spans = List<Span>(), at = 0
  for link in body.links {
    start = at + link.before.size
    at = start + link.title.text.size + if link.is_doubled { 4 } else { 2 }
    spans.push(Span { start, end: at })
  }

  spans
}

// Where a task's bullet and brackets are.
pub fn box_span(task: Task) -> Span { Span { start: task.box_start(), end: task.box_end() } }

// The links and the boxes, in reading order.
pub fn marked_spans(body: Body) -> List<Span> {
  (link_spans(body) + tasks(body.text).map(box_span)).sorted_by(span => span.start)
}

// The stretches of text before, between and after those.
pub fn prose_spans(body: Body) -> List<Span> {
  var spans = List<Span>(), start = 0
  for marked in marked_spans(body) {
    spans.push(Span { start, end: marked.start })
    start = marked.end
  }

  spans + [Span { start, end: body.text.size }]
}

// Splits text into the smallest parts that a title could begin or end with. Those are its pieces,
// except that all of a web or e-mail address is one.
pub fn tokens(text: Str) -> List<Span> {
  parts = pieces(text)
  var continues_address = List.filled(parts.size, false), is_in_web_address = false
  for index, part in parts {
    if is_in_web_address and parts[index - 1].end == part.start {
      continues_address[index] = true
    } else {
      is_in_web_address =
        text[part.start] is 'h' | 'H' | 'w' | 'W' and begins_web_address(text[part.start..])
    }

    if text[part.start] == '@'
        and name_start(text, parts, index) is some(first)
        and domain_end(text, parts, index) is some(last) {
      continues_address[first + 1..last + 1].fill(true)
    }
  }

  var spans = List<Span>()
  for index, part in parts {
    if continues_address[index] { spans[spans.size - 1].end = part.end } else { spans.push(part) }
  }

  spans
}

// Each piece is a word, an emoji or a mark of punctuation. An accent always stays with the
// character it's on.
pub fn pieces(text: Str) -> List<Span> {
  var spans = List<Span>(), is_in_word = false, emoji_end = 0
  for (start, char) in unicode.char_indices(text) {
    end = start + char.utf8_size()
    is_accent =
      char == soft_hyphen or (char >= first_accent and unicode.mark_category(char) is not none)
    is_contraction = char is '\'' | '’' and spells_not(text[..start], text[end..])
    is_letter = if is_accent or is_contraction { is_in_word } else { joins_word(char) }
    if char.is_space() {
      is_in_word = false
      continue
    }

    if start < emoji_end
        or (is_in_word and is_letter)
        or (is_accent and spans.last()?.end == start) {
      spans[spans.size - 1].end = end
    } else {
      spans.push(Span { start, end })
      if begins_emoji(char) {
        emoji_end = start + unicode.first_graphemes(text[start..], 1).size
      }
    }

    is_in_word = is_letter
  }

  spans
}

// An apostrophe usually parts two words, as in "Don's" and "l'eau", but "don't" has no Don in it.
fn spells_not(before: Str, after: Str) -> Bool {
  before.bytes.last() is some('n' | 'N') and after.bytes.first() is some('t' | 'T')
}

// A phone gives an address a capital if it begins a sentence.
fn begins_web_address(text: Str) -> Bool {
  opening = text.first_bytes("https://".size).lower_ascii()
  opening.starts_with("http://") or opening.starts_with("https://") or opening.starts_with("www.")
}

// The first word of the name that comes before this "@", if there's one.
fn name_start(text: Str, parts: [Span], at_sign: Size) -> Size? {
  var first: Size? = none
  for index in reverse 0..at_sign {
    if not run_together(text, parts[index], parts[index + 1]) { break }
    char = first_char(text, parts[index])
    if begins_word(char) { first = index } else if not name_signs.contains("{char}") { break }
  }

  first
}

// The last word of the domain that comes after it, if there's one that has a dot inside.
fn domain_end(text: Str, parts: [Span], at_sign: Size) -> Size? {
  var last: Size? = none, has_dot = false
  for index in at_sign + 1..parts.size {
    if not run_together(text, parts[index - 1], parts[index]) { break }
    char = first_char(text, parts[index])
    if begins_word(char) {
      if has_dot { last = index }
    } else if char == '.' and first_char(text, parts[index - 1]) is not '.' | '@' {
      has_dot = true
    } else if char is not '-' | '_' {
      break
    }
  }

  last
}

// Japanese puts no space round an address, so a change to or from such a script counts as one.
fn run_together(text: Str, before: Span, after: Span) -> Bool {
  (a, b) = (first_char(text, before), first_char(text, after))
  before.end == after.start
    and not (begins_word(a) and begins_word(b) and joins_word(a) != joins_word(b))
}

fn begins_word(char: Char) -> Bool {
  unicode.is_word_char(char) and unicode.mark_category(char) is none
}

fn first_char(text: Str, piece: Span) -> Char { text[piece.start..].first_chars(1).char_list()[0] }

// Each flag, joined emoji and emoji with a skin tone begins with such a symbol, unless it's newer
// than Stet's tables.
fn begins_emoji(char: Char) -> Bool { unicode.category(char) is :other_symbol | :unassigned }

// Thai, Japanese and Chinese have no spaces between words, so each character stands by itself.
fn joins_word(char: Char) -> Bool {
  unicode.is_word_char(char)
    and char is not '\u{e00}'..='\u{e7f}' | '\u{3040}'..='\u{30ff}' | '\u{3400}'..='\u{9fff}'
    and char is not '\u{f900}'..='\u{faff}' | '\u{20000}'..='\u{3ffff}'
}

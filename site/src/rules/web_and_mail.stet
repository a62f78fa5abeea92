// Finds the web and e-mail addresses in a text, so that no name is suggested inside one.
import unicode
import ./pieces { joins_word, pieces }
import ./spans { Span }

// What the name in an e-mail address may have besides letters and digits (RFC 5322).
const name_signs = ".!#$%&'’*+-/=?^_`\{|}~"

// The text's pieces, except that all of an address is one. A mention begins and ends with these.
pub fn pieces_with_whole_addresses(text: Str) -> List<Span> {
  parts = pieces(text)
  var continues_address = List.filled(parts.size, false), is_in_web_address = false
  for index, part in parts {
    if is_in_web_address and parts[index - 1].end == part.start {
      continues_address[index] = true
    } else {
      is_in_web_address =
        text[part.start] is 'h' | 'H' | 'w' | 'W' and begins_web_address(text[part.start..])
    }

    if text[part.start] == '@'
        and name_start(text, parts, index) is some(first)
        and domain_end(text, parts, index) is some(last) {
      continues_address[first + 1..last + 1].fill(true)
    }
  }

  var spans = List<Span>()
  for index, part in parts {
    if continues_address[index] { spans[spans.size - 1].end = part.end } else { spans.push(part) }
  }

  spans
}

// A phone gives an address a capital if it begins a sentence.
fn begins_web_address(text: Str) -> Bool {
  opening = text.first_bytes("https://".size).lower_ascii()
  opening.starts_with("http://") or opening.starts_with("https://") or opening.starts_with("www.")
}

// The first word of the name that comes before this "@", if there's one.
fn name_start(text: Str, parts: [Span], at_sign: Size) -> Size? {
  var first: Size? = none
  for index in reverse 0..at_sign {
    if not run_together(text, parts[index], parts[index + 1]) { break }
    char = first_char(text, parts[index])
    if begins_word(char) { first = index } else if not name_signs.contains("{char}") { break }
  }

  first
}

// The last word of the domain that comes after it, if there's one that has a dot inside.
fn domain_end(text: Str, parts: [Span], at_sign: Size) -> Size? {
  var last: Size? = none, has_dot = false
  for index in at_sign + 1..parts.size {
    if not run_together(text, parts[index - 1], parts[index]) { break }
    char = first_char(text, parts[index])
    if begins_word(char) {
      if has_dot { last = index }
    } else if char == '.' and first_char(text, parts[index - 1]) is not '.' | '@' {
      has_dot = true
    } else if char is not '-' | '_' {
      break
    }
  }

  last
}

// Japanese puts no space round an address, so a change to or from such a script counts as one.
fn run_together(text: Str, before: Span, after: Span) -> Bool {
  (a, b) = (first_char(text, before), first_char(text, after))
  before.end == after.start
    and not (begins_word(a) and begins_word(b) and joins_word(a) != joins_word(b))
}

fn begins_word(char: Char) -> Bool {
  unicode.is_word_char(char) and unicode.mark_category(char) is none
}

fn first_char(text: Str, piece: Span) -> Char { text[piece.start..].first_chars(1).char_list()[0] }

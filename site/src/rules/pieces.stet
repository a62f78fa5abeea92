// Splits a text into pieces, each of which is a word, an emoji or a mark of punctuation.
import unicode
import ./spans { Span }

// Testing for this first saves looking up most characters.
const first_accent: Char = '\u{300}'

// It's invisible, and marks where a word may be hyphenated, so it counts as an accent.
const soft_hyphen: Char = '\u{ad}'

// Spaces are in no piece, and an accent always stays with the character it's on.
pub fn pieces(text: Str) -> List<Span> {
  var spans = List<Span>(), is_in_word = false, emoji_end = 0
  for (start, char) in unicode.char_indices(text) {
    end = start + char.utf8_size()
    is_accent =
      char == soft_hyphen or (char >= first_accent and unicode.mark_category(char) is not none)
    is_contraction = char is '\'' | '’' and spells_not(text[..start], text[end..])
    is_letter = if is_accent or is_contraction { is_in_word } else { joins_word(char) }
    if char.is_space() {
      is_in_word = false
      continue
    }

    if start < emoji_end
        or (is_in_word and is_letter)
        or (is_accent and spans.last()?.end == start) {
      spans[spans.size - 1].end = end
    } else {
      spans.push(Span { start, end })
      if begins_emoji(char) {
        emoji_end = start + unicode.first_graphemes(text[start..], 1).size
      }
    }

    is_in_word = is_letter
  }

  spans
}

// An apostrophe usually parts two words, as in "Don's" and "l'eau", but "don't" has no Don in it.
fn spells_not(before: Str, after: Str) -> Bool {
  before.bytes.last() is some('n' | 'N') and after.bytes.first() is some('t' | 'T')
}

// Each flag, joined emoji and emoji with a skin tone begins with such a symbol, unless it's newer
// than Stet's tables.
fn begins_emoji(char: Char) -> Bool { unicode.category(char) is :other_symbol | :unassigned }

// Thai, Japanese and Chinese have no spaces between words, so each character stands by itself.
pub fn joins_word(char: Char) -> Bool {
  unicode.is_word_char(char)
    and char is not '\u{e00}'..='\u{e7f}' | '\u{3040}'..='\u{30ff}' | '\u{3400}'..='\u{9fff}'
    and char is not '\u{f900}'..='\u{faff}' | '\u{20000}'..='\u{3ffff}'
}

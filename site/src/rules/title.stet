// A title names a note, and is what a link has between its brackets. A note's other names follow
// the same rules, so they're Titles too.
import unicode

// A tab, and the no-break spaces.
const odd_spaces: List<Text> = ["\t", "\u{a0}", "\u{2007}", "\u{202f}"]

pub type Title { pub readonly text: Text, pub readonly folded: Text, pub readonly stem: Text? }
  // Every title can be written as a link.
  claim can_be_title(@text)
  claim @folded == fold(@text)
  claim @stem == stem_of(@text)

// A title is anything that isn't blank, and has no bracket or line break.
pub spec fn can_be_title(text: [u8]) -> Bool {
  (every byte in text { byte != '[' and byte != ']' and byte != '\n' })
    and any char in utf8_chars(text) { not is_blank_char(char) }
}

pub fn Title.of(text: Str) -> Title? {
  claim (result is none) == not can_be_title(text)
  claim if result is some(title) { title.text == text }

  if not is_title(text) { return none }
  Title { text, folded: fold(text), stem: stem_of(text) }
}

// The title that someone means by what they typed, which has no space at either end.
pub fn Title.typed(text: Str) -> Title? { Title.of(unicode.trim(text)) }

// For a text that has to name a note, even if it's blank.
pub fn Title.or_untitled(text: Str) -> Title {
  claim if can_be_title(text) { result.text == text }

  Title.of(text) else Title.of("Untitled") else panic("that's a title")
}

pub fn Title.matches(self, other: Title) -> Bool { @folded == other.folded }

pub fn Title.is_among(self, names: [Title]) -> Bool { names.any(name => name.folded == @folded) }

pub fn without(names: [Title], unwanted: [Title]) -> List<Title> {
  claim if unwanted.is_empty() { result == names }
  claim every name: Title {
    name.is_among(result) == (name.is_among(names) and not name.is_among(unwanted))
  }

  claim if are_distinct(names) { are_distinct(result) }

  names.filter(name => not name.is_among(unwanted))
}

// The first names, and then any of the second that aren't among them.
pub fn together(first: [Title], second: [Title]) -> List<Title> {
  claim every name: Title {
    name.is_among(result) == (name.is_among(first) or name.is_among(second))
  }

  claim if are_distinct(first) and are_distinct(second) { are_distinct(result) }

  first + without(second, first)
}

pub spec fn are_distinct(names: [Title]) -> Bool { names.all_distinct(name => name.folded) }

// An accented letter counts once, however it was typed, and so does a run of spaces.
pub fn Title.length(self) -> Int { unicode.nfc(single_spaced(@text)).char_count() }

pub fn Title.numbered(self, number: Int) -> Title {
  claim result.text == "{@text} ({number})"
  claim if number >= 2 { result.stem == @folded }

  Title.of("{@text} ({number})") else panic("a title with a number is a title")
}

// If a title ends in a number such as a clash gives, its stem is the rest of it, folded.
pub fn stem_of(text: Str) -> Text? {
  (stem, some(ending)) = text.cut_last(' ') else return none
  digits = try (try ending.strip_prefix("(")).strip_suffix(")")
  number = try digits.to_int()
  if number >= 2 and digits == "{number}" { fold(stem) } else { none }
}

// Two spellings name the same note if they fold to the same text. A phone curls apostrophes where a
// keyboard doesn't, so the two kinds count as one.
pub fn fold(text: Str) -> Text { unicode.name_key(single_spaced(text)).replace("’", "'") }

// Any run of spaces, tabs and no-break spaces between two words becomes one space.
fn single_spaced(text: Str) -> Text {
  // Whole notes are folded too, and most have nothing to change.
  if not text.contains("  ") and not odd_spaces.any(space => text.contains(space)) { return text }

  var spaced: Text = text
  for space in odd_spaces { spaced = spaced.replace(space, " ") }

  spaced.split(' ').list().filter(word => not word.is_empty()).join(" ")
}

pub fn is_title(text: Str) -> Bool {
  claim result == can_be_title(text)

  text.bytes.all(byte => not ends_title(byte)) and not text.is_blank()
}

// What a saved title may be. Earlier versions could save one that had only spaces outside ASCII.
pub fn fits_in_brackets(text: [u8]) -> Bool {
  text.all(byte => not ends_title(byte)) and text.any(byte => not byte.is_space())
}

pub fn ends_title(byte: u8) -> Bool { byte is '[' | ']' | '\n' }

// Nearly every claim about links uses `matches`, as the code does, so this says what it means.
pub proof fn matches_by_folding(a: Title, b: Title) {
  claim a.matches(b) == (fold(a.text) == fold(b.text))
}

pub proof fn is_among_by_matching(name: Title, names: [Title]) {
  claim name.is_among(names) == any other in names { other.matches(name) }
}

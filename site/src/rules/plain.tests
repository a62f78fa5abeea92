// The README's rules, worked out slowly on bare texts. This imports none of the program, so that a
// slip there can't be here too.
import unicode

// From `start` up to `end`, a text has this title.
pub data Found { start: Int, end: Int, title: Text }

pub fn is_same_title(a: Str, b: Str) -> Bool { spelling(a) == spelling(b) }

fn spelling(title: Str) -> Text {
  unicode.nfd(unicode.fold_full(unicode.nfd(evenly_spaced(title)))).replace("’", "'")
}

fn length(title: Str) -> Int { unicode.nfc(evenly_spaced(title)).char_count() }

fn evenly_spaced(title: Str) -> Text {
  var text: Text = unicode.trim(title)
  for gap in ["\t", "\u{a0}", "\u{2007}", "\u{202f}", "  "] {
    while text.contains(gap) { text = text.replace(gap, " ") }
  }

  text
}

// From `start` up to `end`, a task has its bullet and brackets. `words` is the rest of its line.
pub data Box { start: Int, end: Int, words: Text, is_ticked: Bool }

pub fn boxes(text: Str) -> List<Box> {
  var found = List<Box>(), line_end = -1
  for line in text.split('\n') {
    line_end += 1 + line.size
    rest = line.trim_start_chars(ascii_set(" \t"))
    for form in ["- [ ]", "- [x]", "- [X]", "* [ ]", "* [x]", "* [X]"] {
      if rest != form and not rest.starts_with("{form} ") { continue }
      start = line_end - rest.size
      found.push(Box {
        start,
        end: start + 5,
        words: rest[5..],
        is_ticked: not form.contains("[ ]"),
      })
    }
  }

  found
}

// Whether each of them is ticked.
pub fn ticks(text: Str) -> List<Bool> { boxes(text).map(box => box.is_ticked) }

// Each link's place includes one pair of brackets.
pub fn links(text: Str) -> List<Found> {
  brackets_of_boxes = boxes(text).map(box => box.start + 2)
  var found = List<Found>()
  for start, byte in text.bytes {
    if byte != '[' { continue }
    (title, some(_)) = text[start + 1..].cut(']') else continue
    if title.is_blank() or title.has('[') or title.has('\n') { continue }
    if brackets_of_boxes.has(start) { continue }
    found.push(Found { start, end: start + title.size + 2, title })
  }

  found
}

pub fn relinked(text: Str, from: Str, to: Str) -> Text {
  var changed: Text = text
  for link in reverse links(text) {
    if is_same_title(link.title, from) {
      changed = with_link(changed[..link.start], to, changed[link.end..])
    }
  }

  changed
}

// A link that would be read as a box gets two pairs of brackets.
pub fn with_link(head: Str, title: Str, rest: Str) -> Text {
  text = "{head}[{title}]{rest}"
  if links(text).any(link => link.start == head.size) { text } else { "{head}[[{title}]]{rest}" }
}

// A mention is suggested if it ranks first among those that it touches.
pub fn suggestions(text: Str, own_names: [Text], titles: [Text]) -> List<Found> {
  all = mentions(text, titles)
  all.filter(found => {
    touching = all.filter(other => max(found.start, other.start) < min(found.end, other.end))
    first = touching.max_by(other => (length(other.title), -other.start, other.end))
    first == found and not own_names.has(found.title)
  })
}

// Tries every title on every stretch of whole words.
pub fn mentions(text: Str, titles: [Text]) -> List<Found> {
  linked = links(text)
  mailed = emails(text)
  edges = List
    .filled_by(text.size + 1, at => Int(at))
    .filter(
      at => is_between_words(text, linked, at)
        and not mailed.any(((start, end)) => start < at < end)
    )
  spellings = Map.of(titles, title => (spelling(title), title))
  longest = spellings.keys().map(key => key.size).max() else 0
  boxed = boxes(text)
  var found = List<Found>()
  for index, start in edges {
    for end in edges[index + 1..] {
      words = text[start..end]
      if spelling(words).size > longest { break }
      if boxed.any(box => box.start < end and start < box.end) { break }
      if unicode.trim(words) == words and spellings.get(spelling(words)) is some(title) {
        found.push(Found { start, end, title })
      }
    }
  }

  found
}

fn is_between_words(text: Str, linked: [Found], at: Int) -> Bool {
  if not text.is_boundary(at) or linked.any(link => link.start < at < link.end) { return false }

  prose_start = linked.last_where(link => link.end <= at)?.end else 0
  (_, before) = unicode.split_suffix_where(text[prose_start..at], char => not char.is_space())
  (after, _) = unicode.split_prefix_where(text[at..], char => not char.is_space())
  if after.is_empty() or linked.any(link => link.start == at) { return true }
  not splits_word(before, after)
    and not splits_emoji(before, after)
    and not is_in_web_address(before, after)
}

fn splits_emoji(before: Str, after: Str) -> Bool {
  start = unicode.grapheme_start(before + after, before.size)
  before[start..].char_list().first() is some(first) and unicode.category(first) == :other_symbol
}

fn splits_word(before: Str, after: Str) -> Bool {
  (head, rest) = (before.lower_ascii().replace("’", "'"), after.lower_ascii().replace("’", "'"))
  if head.ends_with("n") and rest.starts_with("'t") { return true }
  if head.ends_with("n'") and rest.starts_with("t") { return true }

  next = after.char_list()[0]
  if is_mark(next) { return not before.is_empty() }
  last = before.char_list().last_where(char => not is_mark(char)) else return false
  is_spaced_letter(last) and is_spaced_letter(next)
}

fn is_in_web_address(before: Str, after: Str) -> Bool {
  for (start, _) in unicode.char_indices(before) {
    rest = (before[start..] + after).lower_ascii()
    begins = rest.starts_with("http://") or rest.starts_with("https://") or rest.starts_with("www.")
    if begins and not splits_word(before[..start], rest) { return true }
  }

  false
}

// Where each e-mail address begins and ends. It has the longest name and domain that it can.
fn emails(text: Str) -> List<(Int, Int)> {
  var found = List<(Int, Int)>()
  for at, byte in text.bytes {
    if byte != '@' { continue }
    (_, before) =
      unicode.split_suffix_where(text[..at], char => char != '@' and not char.is_space())
    (after, _) =
      unicode.split_prefix_where(text[at + 1..], char => char != '@' and not char.is_space())
    start = cuts(before).first_where(cut => is_name(before[cut..])) else continue
    end = cuts(after).last_where(cut => is_domain(after[..cut])) else continue
    found.push((at - before.size + start, at + 1 + end))
  }

  found
}

fn cuts(run: Str) -> List<Int> {
  inside = List.filled_by(run.size, at => Int(at)).filter(at => run.is_boundary(at))
  inside.filter(
    at => not splits_word(run[..at], run[at..]) and not splits_emoji(run[..at], run[at..])
  ) + [Int(run.size)]
}

fn is_name(text: Str) -> Bool {
  text.char_list().first() is some(first)
    and is_letter(first)
    and not is_mark(first)
    and has_only(text, ".!#$%&'’*+-/=?^_`\{|}~")
}

// The apostrophe in a word such as "don't" is a part of that word.
fn is_domain(text: Str) -> Bool {
  one_word = text.replace("’", "'").replace("n't", "nt")
  bare = unaccented(one_word).map(char => "{char}").join("")
  labels = bare.split('.').list()
  labels.size > 1
    and labels.all(label => not label.is_empty() and has_only(label, "-_"))
    and bare.char_list().last() is some(last)
    and is_letter(last)
}

// Whether it's just letters and these signs. No letter may touch one of a script that's spaced
// differently.
fn has_only(text: Str, signs: Str) -> Bool {
  chars = unaccented(text)
  for index, char in chars {
    if not is_letter(char) {
      if not signs.contains("{char}") { return false }
    } else if chars.get(index + 1) is some(next) and is_letter(next) {
      if is_spaced_letter(char) != is_spaced_letter(next) { return false }
    }
  }

  true
}

fn unaccented(text: Str) -> List<Char> { text.char_list().filter(char => not is_mark(char)) }

fn is_letter(char: Char) -> Bool { unicode.is_word_char(char) }

fn is_mark(char: Char) -> Bool { char == '\u{ad}' or unicode.mark_category(char) is not none }

fn is_spaced_letter(char: Char) -> Bool {
  unicode.is_word_char(char) and unicode.script(char) is not :han | :hiragana | :katakana | :thai
}

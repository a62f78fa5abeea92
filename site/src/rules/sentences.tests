import ./helpers { Scrap, text_from }

fn quoted(text: Str, link: Size = 0) -> Text {
  sentence = sentence_of_link(Body(text), link)
  "{sentence.before}<{sentence.focus}>{sentence.after}"
}

fn quotations(text: Str) -> List<Sentence> {
  body = Body(text)
  List.filled_by(body.links.size, link => sentence_of_link(body, link))
}

test "a link is quoted with its own sentence, and no other" {
  expect quoted("It rose. The [fog] came! It left.") == "The <fog> came!"
  expect quoted("A list\n- [fog]\n- bell") == "- <fog>"
  expect quoted("“Go.” [Fog] came. \"Stay.\"") == "<Fog> came."
  expect quoted("霧だ。[灯台]が光る。朝だ。") == "<灯台>が光る。"
}

test "two links in a sentence each get their own quotation" {
  expect quoted("[Fog] on [[Bell]].", link: 0) == "<Fog> on Bell."
  expect quoted("[Fog] on [[Bell]].", link: 1) == "Fog on <Bell>."
}

test "not every stop ends a sentence" {
  expect quoted("No. Mr. J. Rae paid 2.5 for [oil], i.e. too much. Yes.")
    == "Mr. J. Rae paid 2.5 for <oil>, i.e. too much."
  expect quoted("“Why?” she asked [Ada]. So did I. Then he left.") == "“Why?” she asked <Ada>."
  expect quoted("In [Vol. Two] is a [map].", link: 1) == "In Vol. Two is a <map>."
}

// No sentence begins inside one of these, so any of them can be a link.
table Word | text: Str {
  lower    | "fog"
  capital  | "Ada"
  spaced   | " Ada "
  initial  | "J"
  letter   | "m"
  mister   | "Mr"
  question | "Why?"
  dotted   | "e.g."
  number   | "5"
  japanese | "灯台。"
}

table Gap | text: Str {
  nothing | ""
  space   | " "
  dot     | "."
  stop    | ". "
  pause   | "... "
  speech  | "!” "
  opening | ". (“"
  line    | "\n"
}

test "brackets make no difference to where a sentence begins" (words: List<(Word, Gap, u8)>) {
  var bare = "So", linked = "So", places = List<Span>()
  for (word, gap, number) in words {
    pairs = number % 3
    bare.add(gap.text)
    linked.add(gap.text + "[".repeat(pairs) + word.text + "]".repeat(pairs))
    if pairs > 0 {
      start = bare.size + word.text.size - word.text.trim_start().size
      places.push(Span { start, end: start + word.text.trim().size })
    }

    bare.add(word.text)
  }

  expect quotations(linked).map(as_read)
    == places.map(place => as_read(sentence_of_match(Body(bare), place)))
  expect first_sentence(Body(linked)).trim() == first_sentence(Body(bare))
}

fn as_read(sentence: Sentence) -> Text {
  "{sentence.before}{sentence.focus}{sentence.after}".trim()
}

test "the last stop of dotted letters never ends a sentence" (more: List<u8>, next: Word) {
  alphabet = ["e", "M", "I", "т", "é", "e\u{301}", "ק"]
  letters = ([u8(0)] + more + [u8(more.size % 7)]).map(at => "{alphabet[at % 7]}.").join("")
  (open, close) = each(("", ""), ("(", ")"), ("5", ""), ("[", "]"))
  sentence = "At {open}{letters}{close} [{next.text}] lit it."
  expect quotations("It was cold. {sentence} She slept.").last() is some(last)
    and last.before == "At {open}{letters}{close} ".replace("[", "").replace("]", "")
}

test "one letter, a number or a longer word before a stop isn't dotted letters" {
  before = each("plan b.", "version 2.5.", "fog.c.", "a.out.", "5 p.m.?", "5 p.m.\n")
  expect quoted("We had {before} [Ada] came.") == "<Ada> came."
}

test "a sentence may end straight after an address" {
  expect quoted("(See www.fog.com.) [Ada] came. Ask me@fog.org. Go.") == "<Ada> came."
  expect quoted("www.fog.comを見た。[灯台]が光る。朝だ。") == "<灯台>が光る。"
}

test "a box is quoted as a sign, and brackets that only look like one aren't" {
  expect quoted("To do:\n\t* [X] Ask [Tam]\n- [ ] Row") == "☑ Ask <Tam>"
  expect quoted("- [ ] [Tam] - [ ] rows - [x]") == "☐ <Tam> - [ ] rows - x"
  expect quoted("\u{a0}- [ ] [Tam]") == "- [ ] <Tam>"
  expect quoted("- [ ][Tam]") == "- [ ]<Tam>"
  expect first_sentence(Body("  - [x] Sweep\n- [ ] Dust")) == "☑ Sweep"
}

test "a link's quotation depends on no line but its own" (scraps: List<Scrap>) {
  text = text_from(scraps)
  expect quotations(text) == text.split('\n').list().flat_map(line => quotations(line))
}

test "a note's first sentence has no brackets" {
  expect first_sentence(Body("\n Rung in [fog]. Cast in 1840.")) == "Rung in fog."
  expect first_sentence(Body("")) == ""
}

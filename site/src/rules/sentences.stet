// Finds a note's sentences, and quotes the one round a link, a mention or a search's match.
import unicode
import ./body { Body }
import ./overlaps { Mention }
import ./pieces { pieces }
import ./spans { Span, box_span, link_spans, marked_spans }
import ./tasks { tasks }

const stops: List<Text> = [".", "!", "?", "…"]
const wide_stops: List<Text> = ["。", "！", "？"]
const closers: List<Text> = ["\"", "'", "”", "’", ")", "»"]
const abbreviations: List<Text> = ["Mr", "Mrs", "Ms", "Dr", "St", "Prof", "Capt", "Rev", "vs", "cf"]

// `focus` is the link or the mention that the sentence is quoted for.
pub data Sentence { before: Text, focus: Text, after: Text }

// Where a link is in the text as it's typed, brackets and all, and in the text as it reads.
data LinkPlace { typed: Span, as_read: Span }

pub fn sentence_of_link(body: Body, link: Size) -> Sentence {
  sentence_round(body, link_spans(body)[link])
}

pub fn sentence_of_mention(body: Body, mention: Mention) -> Sentence {
  sentence_round(body, Span { start: mention.start, end: mention.end })
}

// A match that begins or ends inside a link or a box is widened to the whole of that.
pub fn sentence_of_match(body: Body, found: Span) -> Sentence {
  marked = marked_spans(body)
  start = marked.first_where(span => span.has(found.start))?.start else found.start
  end = marked.first_where(span => span.has(found.end - 1))?.end else found.end
  sentence_round(body, Span { start, end })
}

pub fn first_sentence(body: Body) -> Text {
  end = sentence_starts(body).first() else body.text.size
  sentence = unicode.trim(body.text[..end])
  start = body.text.find_bytes(sentence) else panic("it was cut from this text")
  as_quoted(body, start, start + sentence.size)
}

// No sentence, link or box goes past the end of a line, so the rest of a long note needn't be read.
fn sentence_round(body: Body, focus: Span) -> Sentence {
  start = (body.text[..focus.start].find_last('\n') else -1) + 1
  end = focus.end + body.text[focus.end..].cut('\n').0.size
  sentence_in_line(Body(body.text[start..end]), Span {
    start: focus.start - start,
    end: focus.end - start,
  })
}

fn sentence_in_line(body: Body, focus: Span) -> Sentence {
  (indent, _) = unicode.split_prefix_where(body.text[..focus.start], char => char.is_space())
  starts = sentence_starts(body)
  start = starts.last_where(at => at <= focus.start) else indent.size
  end = starts.first_where(at => at >= focus.end) else body.text.size
  Sentence {
    before: as_quoted(body, start, focus.start),
    focus: as_quoted(body, focus.start, focus.end),
    after: as_quoted(body, focus.end, focus.end + body.text[focus.end..end].trim_end().size),
  }
}

// A stretch of the text, with a title for each link and a sign for each box. Only its whole line
// says which of those a pair of brackets is, so the stretch can't be read by itself.
fn as_quoted(body: Body, start: Size, end: Size) -> Text {
  var stand_ins =
    tasks(body.text).map(task => (box_span(task), if task.is_ticked { "☑" } else { "☐" }))
  for index, span in link_spans(body) { stand_ins.push((span, body.links[index].title.text)) }

  stand_ins.retain(((span, _)) => start <= span.start < end)
  var quoted = "", at = start
  for (span, stand_in) in stand_ins.sorted_by(((span, _)) => span.start) {
    quoted.add(body.text[at..span.start] + stand_in)
    at = span.end
  }

  quoted + body.text[at..end]
}

// Where each sentence after the first begins. They're found in the text as it reads, so brackets
// make no difference, except that none begins in the middle of a link.
fn sentence_starts(body: Body) -> List<Size> {
  var as_read = "", links = List<LinkPlace>()
  for index, typed in link_spans(body) {
    as_read.add(body.links[index].before)
    start = as_read.size
    as_read.add(body.links[index].title.text)
    links.push(LinkPlace { typed, as_read: Span { start, end: as_read.size } })
  }

  as_read.add(body.tail)
  starts_in(as_read).filter_map(start => typed_position(start, as_read, links))
}

// Where a position in the text as it reads is in the typed text. The start of a link's words is its
// opening bracket, and anywhere later in them has no position.
fn typed_position(at: Size, as_read: Str, links: [LinkPlace]) -> Size? {
  link = links[..links.partition_point(it => it.as_read.start <= at)].last() else return at
  if at >= link.as_read.end { return link.typed.end + (at - link.as_read.end) }
  if as_read[link.as_read.start..at].is_blank() { link.typed.start } else { none }
}

// Where each sentence after the first begins, in a text that has no brackets round its links.
fn starts_in(text: Str) -> List<Size> {
  var starts = List<Size>(), previous = Span { start: 0, end: 0 }, has_stopped = false
  for index, span in pieces(text) {
    (last, gap) = (text[previous.start..previous.end], text[previous.end..span.start])
    piece = text[span.start..span.end]
    follows_stop = has_stopped and not gap.is_empty() and not begins_in_lower_case(piece)
    if index > 0 and (follows_stop or gap.has('\n') or wide_stops.has(last)) {
      starts.push(span.start)
    }

    has_stopped =
      is_stop(text, previous, span) or (has_stopped and gap.is_empty() and closers.has(piece))
    previous = span
  }

  starts
}

// Whether this piece may end a sentence. The full stop of "Mr.", "J." or "e.g." doesn't.
fn is_stop(text: Str, previous: Span, span: Span) -> Bool {
  (word_before, piece) = (text[previous.start..previous.end], text[span.start..span.end])
  if piece != "." { return stops.any(stop => piece.ends_with(stop)) }
  not abbreviations.has(word_before)
    and not is_initial(word_before)
    and not ends_in_dotted_letters(text[..span.end])
}

// As "e.g." and "5p.m." do.
fn ends_in_dotted_letters(text: Str) -> Bool {
  var rest = text
  for _ in 0..2 {
    (before, word) =
      unicode.split_suffix_where(rest.strip_suffix(".") else return false, is_in_letter)
    if unicode.grapheme_count(word) != 1 { return false }
    rest = before
  }

  true
}

fn is_in_letter(char: Char) -> Bool {
  unicode.is_letter(char) or unicode.mark_category(char) is not none
}

fn is_initial(word: Str) -> Bool { word.size == 1 and word[0] is 'A'..='Z' and word != "I" }

fn begins_in_lower_case(word: Str) -> Bool { word.first_chars(1).char_list().any(unicode.is_lower) }

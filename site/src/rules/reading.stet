// Cuts a note's text into what a reader sees: its passages, and the sentence round a link.
import unicode
import ./body { Body }
import ./overlaps { Mention }
import ./spans { Span, link_spans, prose_spans, tokens }
import ./title { Title }

const stops: List<Text> = [".", "!", "?", "…"]
const wide_stops: List<Text> = ["。", "！", "？"]
const closers: List<Text> = ["\"", "'", "”", "’", ")", "»"]
const abbreviations: List<Text> = ["Mr", "Mrs", "Ms", "Dr", "St", "Prof", "Capt", "Rev", "vs", "cf"]

// A link has its position among the note's links.
pub type Passage = words(Text) | link(Size, Title) | suggestion(Text, Mention)

// `focus` is the link or the mention that the sentence is quoted for.
pub data Sentence { before: Text, focus: Text, after: Text }

pub fn passages(body: Body, suggestions: [Mention]) -> List<Passage> {
  var found = List<Passage>()
  for index, prose in prose_spans(body) {
    var at = prose.start
    for mention in suggestions.filter(mention => prose.has(mention.start)) {
      found.push(:words(body.text[at..mention.start]))
      found.push(:suggestion(body.text[mention.start..mention.end], mention))
      at = mention.end
    }

    found.push(:words(body.text[at..prose.end]))
    if body.links.get(index) is some(link) { found.push(:link(index, link.title)) }
  }

  found.filter(passage => passage != :words(""))
}

pub fn sentence_of_link(body: Body, link: Size) -> Sentence {
  sentence_round(body, link_spans(body)[link])
}

pub fn sentence_of_mention(body: Body, mention: Mention) -> Sentence {
  sentence_round(body, Span { start: mention.start, end: mention.end })
}

// A match that begins or ends inside a link is widened to the whole link.
pub fn sentence_of_match(body: Body, found: Span) -> Sentence {
  links = link_spans(body)
  start = links.first_where(link => link.has(found.start))?.start else found.start
  end = links.first_where(link => link.has(found.end - 1))?.end else found.end
  sentence_round(body, Span { start, end })
}

pub fn first_sentence(body: Body) -> Text {
  end = sentence_starts(body.text, link_spans(body)).first() else body.text.size
  without_brackets(unicode.trim(body.text[..end]))
}

// No sentence or link goes past the end of a line, so the rest of a long note needn't be read.
fn sentence_round(body: Body, focus: Span) -> Sentence {
  line_start = (body.text[..focus.start].find_last('\n') else -1) + 1
  (indent, _) =
    unicode.split_prefix_where(body.text[line_start..focus.start], char => char.is_space())
  start = line_start + indent.size
  end = focus.end + body.text[focus.end..].cut('\n').0.size
  sentence_in_line(Body(body.text[start..end]), Span {
    start: focus.start - start,
    end: focus.end - start,
  })
}

fn sentence_in_line(body: Body, focus: Span) -> Sentence {
  starts = sentence_starts(body.text, link_spans(body) + [focus])
  start = starts.last_where(at => at <= focus.start) else 0
  end = starts.first_where(at => at >= focus.end) else body.text.size
  Sentence {
    before: without_brackets(body.text[start..focus.start].trim_start()),
    focus: without_brackets(body.text[focus.start..focus.end]),
    after: without_brackets(body.text[focus.end..end].trim_end()),
  }
}

fn without_brackets(text: Str) -> Text {
  body = Body(text)
  var plain = ""
  for index, prose in prose_spans(body) {
    plain.add(text[prose.start..prose.end])
    if body.links.get(index) is some(link) { plain.add(link.title.text) }
  }

  plain
}

// Where each sentence after the first begins. None begins inside one of the `whole` spans.
fn sentence_starts(text: Str, whole: [Span]) -> List<Size> {
  var starts = List<Size>(), previous = Span { start: 0, end: 0 }, has_stopped = false
  for index, span in tokens(text) {
    (last, gap) = (text[previous.start..previous.end], text[previous.end..span.start])
    token = text[span.start..span.end]
    follows_stop = has_stopped and not gap.is_empty() and not begins_in_lower_case(token)
    if index > 0 and (follows_stop or gap.has('\n') or wide_stops.has(last)) {
      starts.push(span.start)
    }

    has_stopped = is_stop(last, token) or (has_stopped and gap.is_empty() and closers.has(token))
    previous = span
  }

  starts.filter(at => not whole.any(span => span.start < at < span.end))
}

fn is_stop(word_before: Str, token: Str) -> Bool {
  if token == "." and (abbreviations.has(word_before) or is_initial(word_before)) { return false }
  stops.any(stop => token.ends_with(stop))
}

fn is_initial(word: Str) -> Bool { word.size == 1 and word[0] is 'A'..='Z' and word != "I" }

fn begins_in_lower_case(word: Str) -> Bool { word.first_chars(1).char_list().any(unicode.is_lower) }

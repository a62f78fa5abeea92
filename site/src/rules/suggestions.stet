// Finds the titles that a note mentions without brackets.
import ./body { Body }
import ./notebook { Note, Notebook }
import ./overlaps { Mention, longest }
import ./spans { prose_spans, tokens }
import ./title { fold }

type Entry { target: Int, folded: Text, token_count: Size, length: Int }

// The notebook's titles by their first word, so that a search doesn't try each title at each word.
pub type Titles { by_first_word: Map<Text, List<Entry>> }

pub fn Titles.new(notebook: Notebook) -> Titles {
  var by_first_word = Map<Text, List<Entry>>()
  for target, note in notebook.notes {
    (text, folded) = (note.title.text, note.title.folded)
    words = tokens(text)
    first = words.first() else continue
    entry = Entry { target, folded, token_count: words.size, length: note.title.length() }
    by_first_word.get_or_insert(fold(text[first.start..first.end]), []).push(entry)
  }

  Titles { by_first_word }
}

// The links that the note may be missing, in reading order. Its own title and those that have been
// dismissed aren't suggested, but they still keep shorter titles inside them from being so.
pub fn suggestions(note: Note, titles: Titles) -> List<Mention> {
  longest(mentions(note.body, titles))
    .filter(mention => mention.target != note.id and not note.dismissed.has(mention.target))
}

// The text with brackets round a mention, which keeps its own spelling.
pub fn with_link(text: Str, mention: Mention) -> Text {
  require mention.start <= mention.end <= text.size
  claim result.size == text.size + 2
    and result[mention.start] == '['
    and result[mention.end + 1] == ']'
  claim result.bytes.without(mention.end + 1).without(mention.start) == text.bytes

  "{text[..mention.start]}[{text[mention.start..mention.end]}]{text[mention.end..]}"
}

fn mentions(body: Body, titles: Titles) -> List<Mention> {
  prose_spans(body)
    .flat_map(span => mentions_in(body.text[span.start..span.end], span.start, titles))
}

// `offset` is where the prose begins in its note.
fn mentions_in(prose: Str, offset: Size, titles: Titles) -> List<Mention> {
  words = tokens(prose)
  var found = List<Mention>()
  for index, first in words {
    entries = titles.by_first_word.get(fold(prose[first.start..first.end])) else continue
    for entry in entries {
      last = words.get(index + entry.token_count - 1) else continue
      if fold(prose[first.start..last.end]) != entry.folded { continue }
      (start, end) = (offset + first.start, offset + last.end)
      found.push(Mention { start, end, target: entry.target, length: entry.length })
    }
  }

  found
}

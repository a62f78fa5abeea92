// Finds the names that a note mentions without brackets.
import ./body { Body }
import ./notebook { Note, Notebook }
import ./overlaps { Mention, longest, outranks, overlap }
import ./spans { Span, unmarked_spans }
import ./tasks { has_box_at, is_box }
import ./title { Title, fold }
import ./web_and_mail { pieces_with_whole_addresses }

type Entry { target: Int, name: Title, piece_count: Size, length: Int }

// All of the notebook's names by their first word, so that a search for mentions doesn't try each
// one at each word.
pub type NameIndex { by_first_word: Map<Text, List<Entry>> }

pub fn NameIndex.new(notebook: Notebook) -> NameIndex {
  claim result.are_from(notebook)

  var by_first_word = Map<Text, List<Entry>>()
  for target, note in notebook.notes {
    for name in note.names() {
      pieces = pieces_with_whole_addresses(name.text)
      first = pieces.first() else continue
      entry = Entry { target, name, piece_count: pieces.size, length: name.length() }
      by_first_word.get_or_insert(fold(name.text[first.start..first.end]), []).push(entry)
    }
  }

  NameIndex { by_first_word }
}

// Says that each name here is that of one of the notebook's notes, and has the right length.
pub spec fn NameIndex.are_from(self, notebook: Notebook) -> Bool {
  every _, entries in @by_first_word {
    every entry in entries { entry.is_from(notebook) }
  }
}

spec fn Entry.is_from(self, notebook: Notebook) -> Bool {
  notebook.notes.get(@target) is some(note)
    and note.names().has(@name)
    and @length == @name.length()
}

// Says that the mention's words spell a name of its target, and that it has that name's length.
pub spec fn spells_its_target(text: Str, mention: Mention, notebook: Notebook) -> Bool {
  notebook.notes.get(mention.target) is some(target)
    and target.names().has(mention.name)
    and text.slice(mention.start, mention.end) is some(words)
    and fold(words) == mention.name.folded
    and mention.length == mention.name.length()
}

// Says that of each mention, for whichever notebook the index came from.
pub spec fn spell_their_targets(text: Str, found: [Mention], name_index: NameIndex) -> Bool {
  every notebook: Notebook {
    every mention in found {
      if name_index.are_from(notebook) { spells_its_target(text, mention, notebook) }
    }
  }
}

// The links that the note may be missing, in reading order. Its own names and those that have been
// dismissed aren't suggested, but they still keep shorter names inside them from being so.
pub fn suggestions(note: Note, name_index: NameIndex) -> List<Mention> {
  spec found = mentions(note.body, name_index)
  claim spell_their_targets(note.body.text, result, name_index)
  claim every kept in result { found.has(kept) and is_wanted(kept, note) }

  // No suggestion is overlapped by a longer name, or covers a part of another suggestion.
  claim every kept in result {
    every other in found {
      if overlap(kept, other) { kept.length >= other.length }
    }
  }

  claim every a in result {
    every b in result {
      if overlap(a, b) { a.start == b.start and a.end == b.end }
    }
  }

  // Nothing else keeps a name from being suggested.
  claim every mention in found {
    if is_wanted(mention, note) {
      result.has(mention) or any other in found { outranks(other, mention) }
    }
  }

  longest(mentions(note.body, name_index))
    .filter(mention => mention.target != note.id and not mention.name.is_among(note.dismissed))
}

pub spec fn is_wanted(mention: Mention, note: Note) -> Bool {
  mention.target != note.id and not mention.name.is_among(note.dismissed)
}

// How often a text mentions a name, apart from where another name outranks it. This isn't told
// whose text it is, so it can't leave out a note's own name or a dismissed one.
pub fn mention_count(body: Body, name_index: NameIndex, name: Title) -> Int {
  spec found = mentions(body, name_index)
  claim result == found.count(
    mention => mention.name.matches(name) and not any other in found { outranks(other, mention) }
  )

  longest(mentions(body, name_index)).count(mention => mention.name.matches(name))
}

// The text with brackets round a mention, which keeps its own spelling.
pub fn with_link(text: Str, mention: Mention) -> Text {
  require mention.start <= mention.end <= text.size
  spec head = text.bytes[..mention.start]
  spec words = text.bytes[mention.start..mention.end]
  spec rest = text.bytes[mention.end..]

  // It gets one pair, or two if one would make a box.
  claim result.bytes
    == if is_box(head + "[" + words + "]" + rest, mention.start) {
      head + "[[" + words + "]]" + rest
    } else {
      head + "[" + words + "]" + rest
    }

  claim not is_box(result, mention.start) and not is_box(result, mention.start + 1)

  (before, name, after) =
    (text[..mention.start], text[mention.start..mention.end], text[mention.end..])
  linked = "{before}[{name}]{after}"
  if has_box_at(linked, mention.start) { "{before}[[{name}]]{after}" } else { linked }
}

fn mentions(body: Body, name_index: NameIndex) -> List<Mention> {
  claim spell_their_targets(body.text, result, name_index)

  unmarked_spans(body).flat_map(span => mentions_in(body.text, span, name_index))
}

fn mentions_in(text: Str, stretch: Span, name_index: NameIndex) -> List<Mention> {
  claim spell_their_targets(text, result, name_index)

  pieces = pieces_with_whole_addresses(text[stretch.start..stretch.end])
  var found = List<Mention>()
  for index, first in pieces {
    start = stretch.start + first.start
    entries =
      name_index.by_first_word.get(fold(text[start..stretch.start + first.end])) else continue
    for entry in entries {
      last = pieces.get(index + entry.piece_count - 1) else continue
      end = stretch.start + last.end
      if fold(text[start..end]) != entry.name.folded { continue }
      found.push(Mention {
        start,
        end,
        target: entry.target,
        name: entry.name,
        length: entry.length,
      })
    }
  }

  found
}

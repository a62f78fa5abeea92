// Finds notes by what someone has typed, ignoring case and accents.
import text_search
import ./notebook { Notebook }
import ./reading { Sentence, sentence_of_match }
import ./spans { Span }
import ./title { Title, fold }
import ./trail { Place, place_of }

// It has a sentence if the words were found in the note's text, and not in its title.
pub data Hit { place: Place, sentence: Sentence? = none }

pub fn hits(notebook: Notebook, typed: Str, most: Size) -> List<Hit> {
  var found = by_title(notebook, typed).first_items(most).map(place => Hit { place })
  for note in notebook.notes.values().sorted_by(note => -note.edited.ms()) {
    if found.size == most { break }
    if found.any(hit => hit.place.id == note.id) { continue }
    first = first_match(note.body.text, typed.trim()) else continue
    found.push(Hit { place: place_of(note), sentence: sentence_of_match(note.body, first) })
  }

  found
}

// A reader doesn't see a link's brackets, so they only count if she has typed one.
fn first_match(text: Str, typed: Str) -> Span? {
  skips_brackets = not typed.bytes.any(is_bracket)
  searched: Text = if skips_brackets { text.replace("[", "").replace("]", "") } else { text }
  matches = text_search.find_all(searched, typed)
  first = try matches.first()

  // This has where each byte of `searched` is in `text`.
  var positions = List<Size>()
  for at, byte in text.bytes {
    if not (skips_brackets and is_bracket(byte)) { positions.push(at) }
  }

  Span { start: positions[first.start], end: positions[first.end - 1] + 1 }
}

fn is_bracket(byte: u8) -> Bool { byte is '[' | ']' }

// A title that's just what was typed comes first, then those that begin that way, and then the
// others that contain it. Among equals, the latest to be edited is first.
pub fn by_title(notebook: Notebook, typed: Str) -> List<Place> {
  exact = fold(typed)
  wanted = text_search.fold(exact)
  var found = List<((Bool, Bool, Int), Place)>()
  for _, note in notebook.notes {
    at = text_search.fold(note.title.folded).find_bytes(wanted) else continue
    found.push(((note.title.folded != exact, at > 0, -note.edited.ms()), place_of(note)))
  }

  found.sorted_by(((rank, _)) => rank).map(((_, place)) => place)
}

// What was typed as the title of a note to come, if it could be one and no note has it.
pub fn as_new_title(notebook: Notebook, typed: Str) -> Place? {
  title = try Title.typed(typed)
  if notebook.find(title) is none { Place { id: none, title: title.text } } else { none }
}

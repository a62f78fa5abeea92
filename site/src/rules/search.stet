// Finds notes by what someone has typed, ignoring case and accents.
import text_search
import ./notebook { Notebook }
import ./sentences { Sentence, sentence_of_match }
import ./spans { Span }
import ./tasks { tasks }
import ./title { Title, fold }
import ./trail { Place, place_of }

// It has `other_name` if the words were found in that, and a sentence if they were found in the
// note's text and not in a name.
pub data Hit { place: Place, other_name: Text? = none, sentence: Sentence? = none }

// The name that was found.
pub fn Hit.name(self) -> Text { @other_name else @place.title }

pub fn hits(notebook: Notebook, typed: Str, most: Size) -> List<Hit> {
  var found = notes_by_name(notebook, typed).first_items(most).list()
  for note in notebook.notes.values().sorted_by(note => -note.edited.ms()) {
    if found.size == most { break }
    if found.any(hit => hit.place.id == note.id) { continue }
    first = first_match(note.body.text, typed.trim()) else continue
    found.push(Hit { place: place_of(note), sentence: sentence_of_match(note.body, first) })
  }

  found
}

// A reader doesn't see a link's brackets or a box's text, so they only count if she has typed a
// bracket.
fn first_match(text: Str, typed: Str) -> Span? {
  skips_brackets = not typed.bytes.any(is_bracket)
  seen: Text = if skips_brackets { with_boxes_blanked(text) } else { text }
  searched: Text = if skips_brackets { seen.replace("[", "").replace("]", "") } else { seen }
  matches = text_search.find_all(searched, typed)
  first = try matches.first()

  // This has where each byte of `searched` is in `text`.
  var positions = List<Size>()
  for at, byte in seen.bytes {
    if not (skips_brackets and is_bracket(byte)) { positions.push(at) }
  }

  Span { start: positions[first.start], end: positions[first.end - 1] + 1 }
}

// Everything else stays where it was.
fn with_boxes_blanked(text: Str) -> Text {
  var blanked = ""
  for task in tasks(text) {
    blanked.add(text[blanked.size..task.box_start()])
    blanked.add(" ".repeat(task.box_end() - task.box_start()))
  }

  blanked + text[blanked.size..]
}

fn is_bracket(byte: u8) -> Bool { byte is '[' | ']' }

// A name that's just what was typed comes first, then those that begin that way, and then the
// others that contain it. Among equals, titles are first, and then the latest to be edited.
pub fn by_name(notebook: Notebook, typed: Str) -> List<Hit> {
  exact = fold(typed)
  wanted = text_search.fold(exact)
  var found = List<((Bool, Bool, Bool, Int), Hit)>()
  for _, note in notebook.notes {
    for index, name in note.names() {
      at = text_search.fold(name.folded).find_bytes(wanted) else continue
      hit = Hit { place: place_of(note), other_name: if index > 0 { name.text } else { none } }
      found.push(((name.folded != exact, at > 0, index > 0, -note.edited.ms()), hit))
    }
  }

  found.sorted_by(((rank, _)) => rank).map(((_, hit)) => hit)
}

// Each note once, by the name of its that comes first.
pub fn notes_by_name(notebook: Notebook, typed: Str) -> List<Hit> {
  by_name(notebook, typed).group_by(hit => hit.place.id).map((_, group) => group[0])
}

// What was typed as the title of a note to come, if it could be one and no note has it.
pub fn as_new_title(notebook: Notebook, typed: Str) -> Place? {
  title = try Title.typed(typed)
  if notebook.find(title) is none { Place { id: none, title: title.text } } else { none }
}

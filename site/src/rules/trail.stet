// The notes that a reader has passed through, and which of them she's at.
import json { Json }
import ./notebook { Note, Notebook }
import ./title { Title, fits_in_brackets }

// A note as it was when it was visited. It has no id if it hadn't been written. A place is looked
// up afresh each time that it's shown, so it follows its note through renames, merges and undoing.
pub data Place is Json { id: Int?, title: Text } where fits_in_brackets(title)

pub fn place_of(note: Note) -> Place { Place { id: note.id, title: note.title.text } }

pub spec fn Place.is_of(self, id: Int, title: Title) -> Bool { @id == id and @title == title.text }

// Where a link with this title leads.
pub fn place_titled(notebook: Notebook, title: Title) -> Place {
  if notebook.find(title) is some(id) { return place_of(notebook.notes[id]) }
  Place { id: none, title: (Title.typed(title.text) else title).text }
}

// The note that's at this place now.
pub fn Place.find(self, notebook: Notebook) -> Int? {
  claim if result is some(found) { notebook.notes.has(found) }

  if @id is some(id) {
    if notebook.notes.has(id) { return id }
    for heir, note in notebook.notes {
      if note.absorbed.has(id) { return heir }
    }
  }

  notebook.find(@remembered_title())
}

pub fn Place.title_in(self, notebook: Notebook) -> Title {
  if @find(notebook) is some(id) { notebook.notes[id].title } else { @remembered_title() }
}

pub fn Place.is_same(self, other: Place, notebook: Notebook) -> Bool {
  @title_in(notebook).matches(other.title_in(notebook))
}

// The title that it had when it was visited, or when the trail was last refreshed.
fn Place.remembered_title(self) -> Title { Title.or_untitled(@title) }

pub type Trail { pub readonly steps: List<Place>, pub readonly position: Size }
  claim @position < max(@steps.size, 1)

pub Trail is Json

pub fn Trail.new() -> Trail { Trail { steps: [], position: 0 } }

pub fn Trail.here(self) -> Place? { @steps.get(@position) }

// Goes on from the present step, and drops any that she has retraced.
fn Trail.extend(edit self, place: Place) {
  claim @here() == place

  // The way back is never lost.
  claim if old @steps.size > 0 {
    @position == old @position + 1 and @steps[..@position] == (old @steps)[..@position]
  }

  next = min(@position + 1, @steps.size)
  @steps.truncate(next)
  @steps.push(place)
  @position = next
}

pub fn Trail.retrace(edit self, position: Size) {
  require position < @steps.size
  claim @position == position and @steps == old @steps

  @position = position
}

// Follows an address, which has a `step` if it was made for one of this trail's.
pub fn Trail.arrive(edit self, notebook: Notebook, place: Place, step: Size?) {
  spec was = old self
  claim @here() is some(here) and here.is_same(place, notebook)

  // The way back is never lost.
  claim every at, earlier in was.steps { at > was.position or @steps.get(at) == earlier }

  // Nor is the way ahead, unless she goes somewhere else.
  claim if was.steps.get(was.position + 1) is some(ahead) and ahead.is_same(place, notebook) {
    @steps == was.steps
  }

  if step is some(at) and @leads_to(at, place, notebook) { return @retrace(at) }
  if @leads_to(@position, place, notebook) { return }
  if @leads_to(@position + 1, place, notebook) { @retrace(@position + 1) } else { @extend(place) }
}

fn Trail.leads_to(self, step: Int, place: Place, notebook: Notebook) -> Bool {
  @steps.get(step) is some(visited) and visited.is_same(place, notebook)
}

// Has the steps that lead to a note remember it as it is now. They need its id to follow it through
// a rename, and its latest title to find its backlinks once it's deleted.
pub fn Trail.refresh(edit self, notebook: Notebook, note: Note) {
  for edit step in @steps {
    if step.find(notebook) != note.id { continue }
    was_merged = step.id is some(id) and note.absorbed.has(id)
    step = Place { id: if was_merged { step.id } else { note.id }, title: note.title.text }
  }
}

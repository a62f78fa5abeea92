// Where the reader is. Every move changes the address, and the trail follows that.
import router
import storage
import ../rules/address
import ../rules/title { Title }
import ../rules/trail { Place, Trail, place_of }
import ./changes
import ./history
import ./library
import ./saving

// Each tab has a trail of its own, which outlasts a reload.
live kept = storage.slot("trail", Trail(), area: :session)

pub live trail = @kept.value
pub live screen = address.parse(router.fragment())

// The note in the middle of the desk, if the desk is showing and that note is written.
pub live open_note = if @screen is :note(_, _) {
  @trail.here()?.find(library.notebook)
} else {
  none
}

live open_title = @open_note.map(id => library.notebook.notes[id].title)

// The note whose text is open for writing.
pub var editing: Int? = none

task follow_address {
  run while saving.is_ready
  restart on @screen, @open_title, library.notebook.notes.is_empty()

  match copy @screen {
    :note(place, step) => arrive(place, step)
    :start => if starting_place() is some(place) { arrive(place, none) }
    else => {
      stop_editing()
      Window.scroll("html", 0, 0)
    }
  }
}

pub fn go_to(place: Place) {
  is_there = @screen is :note(shown, _) and shown.is_same(place, library.notebook)
  if is_there { router.replace(address.href(place)) } else { router.push(address.href(place)) }
}

pub fn move_along_trail(distance: Int) {
  step = Size.of(@trail.position + distance) else return
  if @trail.steps.get(step) is some(place) { router.push(address.href(place, step: step)) }
}

pub fn start_editing(id: Int) { @editing = id }

pub fn stop_editing() {
  @editing = none
  history.finish_typing()
}

// Opens the note that has this title for writing, and first creates it if there's none.
pub fn write_note(title: Title) {
  id = library.notebook.find(title) else changes.create(title)
  start_editing(id)
  go_to(place_of(library.notebook.notes[id]))
}

pub fn clear_trail() {
  place = copy (@trail.here() else return)
  @kept.set(Trail())
  arrive(place, none)
}

pub fn start_over() {
  stop_editing()
  @kept.set(Trail())
  router.replace("#desk")
}

// The trail and the address are also brought up to date with the note's id and its latest title.
fn arrive(place: Place, step: Size?) {
  id = place.find(library.notebook)
  if id != @editing { stop_editing() }

  var next = copy @trail
  next.arrive(library.notebook, place, step)
  if next != @trail { Window.scroll("html", 0, 0) }
  if id is some(found) {
    next.refresh(library.notebook, library.notebook.notes[found])
  }

  @kept.set(next)
  router.replace(address.href(next.steps[next.position], step: next.position))
}

fn starting_place() -> Place? {
  if @trail.here() is some(place) { return place }
  place_of(try library.notebook.notes.values().max_by(note => note.edited))
}

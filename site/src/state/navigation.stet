// Where the reader is. Every move changes the address, and the trail follows that.
import router
import storage
import ../rules/address
import ../rules/trail { Place, Trail, place_of }
import ./library

// Each tab has a trail of its own, which outlasts a reload.
live kept = storage.slot("trail", Trail(), area: :session)

pub live trail = @kept.value
pub live screen = address.parse(router.fragment())

task follow_address {
  run while library.is_ready
  restart on @screen

  match copy @screen {
    :note(place, step) => arrive(place, step)
    :start => if starting_place() is some(place) { arrive(place, none) }
  }
}

pub fn clear_trail() {
  place = copy (@trail.here() else return)
  @kept.set(Trail())
  arrive(place, none)
}

fn arrive(place: Place, step: Size?) {
  var next = copy @trail
  next.arrive(library.notebook, place, step)
  if next != @trail { Window.scroll("html", 0, 0) }
  @kept.set(next)
  router.replace(address.href(place, step: next.position))
}

fn starting_place() -> Place? {
  if @trail.here() is some(place) { return place }
  place_of(try library.notebook.notes.values().max_by(note => note.edited))
}

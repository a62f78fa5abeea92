import site
import ./state/library
import ./state/navigation
import ./views/desk { Desk }

const config = site.Config { base: "./" }

view Page() {
  <div class="app">
    if library.is_ready and navigation.trail.here() is some(place) {
      <Desk key={(navigation.trail.position, place.title)} place={place}/>
    }
  </div>
}

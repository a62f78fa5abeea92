import site
import widgets/tooltips
import ./state/library
import ./state/navigation
import ./views/desk { Desk }
import ./views/trail_bar { TrailBar }

const config = site.Config { base: "./" }

view Page() {
  <div class="app">
    if library.is_ready and navigation.trail.here() is some(place) {
      <TrailBar/>
      <Desk key={(navigation.trail.position, place.title)} place={place}/>
    }
    <tooltips.Tooltips/>
  </div>
}

import site
import widgets/dialog
import widgets/toasts
import widgets/tooltips
import ./state/dialogs
import ./state/library
import ./state/navigation
import ./views/desk { Desk }
import ./views/reshape { MergeDialog, RenameDialog }
import ./views/trail_bar { TrailBar }

const config = site.Config { base: "./" }

view Page() {
  <div class="app">
    if library.is_ready and navigation.trail.here() is some(place) {
      <TrailBar/>
      <Desk key={(navigation.trail.position, place.title)} place={place}/>
    }
    <OpenDialog/>
    <dialog.ConfirmDialog/>
    <toasts.ToastList/>
    <tooltips.Tooltips/>
  </div>
}

view OpenDialog() {
  shown = dialogs.shown else return

  match shown {
    :rename(id) => if library.note(id) is some(note) { <RenameDialog key={id} note={note}/> }
    :merge(from, into) => if library.note(from) is some(note) {
      <MergeDialog note={note} into={if into is some(id) { library.note(id) } else { none }}/>
    }
  }
}

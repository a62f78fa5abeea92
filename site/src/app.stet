import site
import widgets/dialog
import widgets/shortcuts
import widgets/toasts
import widgets/tooltips
import ./state/commands
import ./state/dialogs
import ./state/library
import ./state/navigation
import ./state/saving
import ./views/all_notes { AllNotes }
import ./views/desk { Desk }
import ./views/help { HelpDialog }
import ./views/loose_ends { LooseEnds }
import ./views/names { AddNameDialog, RemoveNameDialog }
import ./views/new_note { NewNoteDialog, Welcome }
import ./views/note_map { NoteMap }
import ./views/notices { Notices }
import ./views/reshape { MergeDialog, RenameDialog }
import ./views/top_bar { TopBar }
import ./views/transfer { ImportDialog }

const config = site.Config { base: "./" }

view Page() {
  var listener = shortcuts.Listener()

  <div
    id="app"
    class="shell"
    tabindex="-1"
    on.keydown={
      if saving.is_ready and @listener.press(event, commands.all) is some(command) {
        commands.run(command)
      }
    }
  >
    if saving.is_ready {
      <TopBar/>
      <main>
        <Notices/>
        <Screen/>
      </main>
    }
    <OpenDialog/>
    <dialog.ConfirmDialog/>
    <toasts.ToastList/>
    <tooltips.Tooltips/>
  </div>
}

view Screen() {
  match navigation.screen {
    :all_notes => <AllNotes/>
    :loose_ends => <LooseEnds/>
    :map => <NoteMap/>
    :start | :note(_, _) => if navigation.trail.here() is some(place) {
      <Desk place={place}/>
    } else {
      <Welcome/>
    }
  }
}

view OpenDialog() {
  shown = dialogs.shown else return

  match shown {
    :help => <HelpDialog/>
    :import_notes => <ImportDialog/>
    :new_note => <NewNoteDialog/>
    :add_name(id) => if library.note(id) is some(note) { <AddNameDialog key={id} note={note}/> }
    :remove_name(id, name) => if library.note(id) is some(note)
        and name.is_among(note.other_names) {
      <RemoveNameDialog note={note} name={name}/>
    }
    :rename(id) => if library.note(id) is some(note) { <RenameDialog key={id} note={note}/> }
    :merge(from, into) => if library.note(from) is some(note) {
      <MergeDialog note={note} into={if into is some(id) { library.note(id) } else { none }}/>
    }
  }
}

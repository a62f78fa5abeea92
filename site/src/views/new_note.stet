// Beginning a note.
import icons { Icon }
import widgets/dialog
import ../rules/typed_name { TypedName }
import ../state/dialogs
import ../state/library
import ../state/navigation
import ./parts { who_has }

pub view NewNoteDialog() {
  var typed = ""
  live name = TypedName(@typed, library.notebook)
  live title = if @name is :free(title) | :taken(title, _) { title } else { none }

  fn begin() {
    chosen = copy (@title else return)
    dialogs.close()
    navigation.write_note(chosen)
  }

  <dialog.Dialog aria-label="Begin a note" on.close={dialogs.close()}>
    <form on.submit={begin()}>
      <h2>"Begin a note"</h2>
      <label>"Title" <input autofocus autocomplete="off" value={edit @typed}/></label>
      match @name {
        :blank | :free(_) => {}
        :has_brackets => <p role="alert" class="danger">"A title can't have square brackets."</p>
        :taken(title, holder) => <p role="alert">
          if holder.title.matches(title) {
            "You already have a note with this title."
          } else {
            {who_has(title, holder)}
          }
        </p>
      }
      <footer>
        <button type="button" on.click={dialogs.close()}>"Cancel"</button>
        <button class="primary" disabled={@title is none}>
          if @name is :taken(_, _) { "Open it" } else { "Start writing" }
        </button>
      </footer>
    </form>
  </dialog.Dialog>
}

pub view Welcome() {
  <div class="screen">
    <div class="empty">
      <Icon name={icons.notebook_pen}/>
      <h1>"An empty notebook"</h1>
      <p>"Write a note, and put another note's title in [brackets]. That note will link back."</p>
      <button on.click={dialogs.open(:new_note)}>"Write the first note"</button>
    </div>
  </div>
}

// A note's other names. Adding or removing one first says what it will do to the links.
import icons { Icon }
import widgets/dialog
import ../rules/notebook { Note }
import ../rules/title { Title }
import ../rules/typed_name { TypedName }
import ../state/changes
import ../state/dialogs
import ../state/library
import ./parts { WaitingLinks, link_count, who_has }

pub view OtherNames(note: Note) {
  <div class="row also-called">
    if not note.other_names.is_empty() { <span class="muted">"Also called"</span> }
    for name in note.also_called() key name.folded {
      <span class="name">
        <span>{name.text}</span>
        <button
          class="small ghost icon"
          aria-label="Remove the name {name.text}"
          data-tip="Remove this name"
          on.click={dialogs.open(:remove_name(note.id, name))}
        >
          <Icon name={icons.x}/>
        </button>
      </span>
    }
    <button id="add-name" class="small ghost" on.click={dialogs.open(:add_name(note.id))}>
      <Icon name={icons.plus}/>"Add another name"
    </button>
  </div>
}

pub view AddNameDialog(note: Note) {
  var typed = ""
  live name = TypedName(@typed, library.notebook)
  live new_name = if @name is :free(name) { name } else { none }

  fn add() {
    changes.add_name(note.id, copy (@new_name else return))
    dialogs.close()
  }

  <dialog.Dialog aria-label="Add a name" on.close={dialogs.close()}>
    <form on.submit={add()}>
      <h2>"What else is “{note.title.text}” called?"</h2>
      <label>"Other name" <input autofocus autocomplete="off" value={edit @typed}/></label>
      match @name {
        :blank => {}
        :has_brackets => <p role="alert" class="danger">"A name can't have square brackets."</p>
        :taken(name, holder) => <p role="alert">{who_has(name, holder)}</p>
        :free(name) => <WaitingLinks name={name}/>
      }
      <footer>
        <button type="button" on.click={dialogs.close()}>"Cancel"</button>
        <button class="primary" disabled={@new_name is none}>"Add name"</button>
      </footer>
    </form>
  </dialog.Dialog>
}

pub view RemoveNameDialog(note: Note, name: Title) {
  fn remove() {
    changes.remove_name(note.id, name)
    dialogs.close()
    Window.focus("add-name")
  }

  <dialog.Dialog aria-label="Remove a name" on.close={dialogs.close()}>
    <form on.submit={remove()}>
      <h2>"Remove the name “{name.text}”?"</h2>
      <p>"{link_count([name])} will lead to an unwritten page. No text changes."</p>
      <footer>
        <button type="button" on.click={dialogs.close()}>"Cancel"</button>
        <button class="primary" autofocus>"Remove name"</button>
      </footer>
    </form>
  </dialog.Dialog>
}

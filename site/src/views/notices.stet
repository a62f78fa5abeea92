// The line above every screen that says if the notes that are showing aren't all the writer's own.
import ../state/library
import ../state/sample { is_sample }
import ../state/saving
import ./emptying

pub view Notices() {
  if saving.is_incomplete {
    <p role="alert" class="alert warning">"Some saved notes couldn't be read, and aren't shown."</p>
  } else if is_sample(library.notebook) {
    <p class="hint">
      "These sample notes are for a novel about a lighthouse. "
      <button class="link" on.click={emptying.ask_to_empty()}>"Start your own notebook"</button>
    </p>
  }
}

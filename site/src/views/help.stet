// How the notebook works, and its keys.
import widgets/dialog
import widgets/shortcuts
import ../state/commands
import ../state/dialogs

pub view HelpDialog() {
  <dialog.Dialog aria-label="How it works" on.close={dialogs.close()}>
    <h2>"How it works"</h2>
    <p>
      "Type a title in " <b>"[brackets]"</b>
      " to link to that note, and your sentence appears beside it as a backlink."
      " A title that you mention without brackets is marked in yellow, and a click links it."
      " Give a note other names under its title, and they work in both ways too."
      " Begin a line with " <b>"- [ ]"</b> " to give it a box that you can tick."
    </p>
    <p>"Your notes are kept in this browser and nowhere else, so export them now and then."</p>
    <shortcuts.Sheet commands={commands.all}/>
    <footer><button on.click={dialogs.close()}>"Close"</button></footer>
  </dialog.Dialog>
}

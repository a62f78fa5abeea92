// Importing notes from files, and exporting them to one.
import browser
import uploads
import widgets/dialog
import widgets/toasts
import ../rules/markdown { Section }
import ../rules/overview
import ../state/changes
import ../state/dialogs
import ../state/library

pub fn export_notes() {
  Files.download(File([markdown.write(overview.alphabetical(library.notebook))], "notes.md"))
}

pub view ImportDialog() {
  <dialog.Dialog aria-label="Import notes" on.close={dialogs.close()}>
    <h2>"Import notes"</h2>
    <p>
      "Each line like “# Title” begins a note, and a file without one is named after itself."
      " Other names go on the line after the title, as in “Also called: [Ada] [Miss Rae]”."
      " Nothing is overwritten. If a title is taken, the new note gets a number, and you can merge the two."
    </p>
    <uploads.DropZone class="empty" on.files={import_files(value)}>
      <p>"Drop text or Markdown files here."</p>
      <uploads.FileButton accept=".md,.markdown,.txt" on.files={import_files(value)}>
        "Choose files"
      </uploads.FileButton>
    </uploads.DropZone>
    <footer><button on.click={dialogs.close()}>"Cancel"</button></footer>
  </dialog.Dialog>
}

action import_files(files: List<File>) {
  queue if running

  var sections = List<Section>()
  for file in files {
    name = Files.name(file)
    if await Files.read_text(file) is some(text) {
      sections.append(markdown.read_sections(name, text))
    } else {
      toasts.show("{name} couldn't be read as text.", kind: :error)
    }
  }

  (added, left_off) = changes.add_sections(sections)
  dialogs.close()
  toasts.show("Imported {added.with_noun("new note", "new notes")}.")
  if left_off > 0 {
    names = left_off.with_noun("name was", "names were")
    toasts.show("{names} left off, since no name can belong to two notes.")
  }
}

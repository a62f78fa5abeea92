// Getting notes into and out of the browser.
import browser
import uploads
import widgets/dialog
import widgets/toasts
import ../rules/markdown { Section }
import ../rules/overview
import ../state/changes
import ../state/dialogs
import ../state/library
import ../state/navigation
import ../state/sample { is_sample }
import ../state/saving

pub fn export_notes() {
  Files.download(File([markdown.write(overview.alphabetical(library.notebook))], "notes.md"))
}

pub action ask_to_empty() {
  skip if running

  seen = copy library.notebook
  count = seen.notes.size.with_noun("note", "notes")
  detail = "This deletes the {count} in this one. To keep a copy, export first."
  if await dialog.confirm(
    "Start an empty notebook?",
    detail: detail,
    accept: "Delete all notes",
    is_destructive: true,
  ) {
    if changes.remove_all(seen) {
      navigation.start_over()
    } else {
      toasts.show("Another tab has changed the notes, so nothing was deleted.")
    }
  }
}

pub view ImportDialog() {
  <dialog.Dialog aria-label="Import notes" on.close={dialogs.close()}>
    <h2>"Import notes"</h2>
    <p>
      "Each line like “# Title” begins a note, and a file without one is named after itself."
      " Other names go on the line after the title, as in “Also called: [Ada] [Miss Rae]”."
      " Nothing is overwritten. If a title is taken, the new note gets a number, and you can merge the two."
    </p>
    <uploads.DropZone class="empty" on.files={import_files(value)}>
      <p>"Drop text or Markdown files here."</p>
      <uploads.FileButton accept=".md,.markdown,.txt" on.files={import_files(value)}>
        "Choose files"
      </uploads.FileButton>
    </uploads.DropZone>
    <footer><button on.click={dialogs.close()}>"Cancel"</button></footer>
  </dialog.Dialog>
}

// Says so if the notes that are showing aren't all of the writer's own.
pub view Notices() {
  if saving.is_incomplete {
    <p role="alert" class="alert warning">"Some saved notes couldn't be read, and aren't shown."</p>
  } else if is_sample(library.notebook) {
    <p class="hint">
      "These sample notes are for a novel about a lighthouse. "
      <button class="link" on.click={ask_to_empty()}>"Start your own notebook"</button>
    </p>
  }
}

action import_files(files: List<File>) {
  queue if running

  var sections = List<Section>()
  for file in files {
    name = Files.name(file)
    if await Files.read_text(file) is some(text) {
      sections.append(markdown.read_sections(name, text))
    } else {
      toasts.show("{name} couldn't be read as text.", kind: :error)
    }
  }

  (added, left_off) = changes.add_sections(sections)
  dialogs.close()
  toasts.show("Imported {added.with_noun("new note", "new notes")}.")
  if left_off > 0 {
    names = left_off.with_noun("name was", "names were")
    toasts.show("{names} left off, since no name can belong to two notes.")
  }
}

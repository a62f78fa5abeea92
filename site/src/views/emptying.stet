// Deleting every note, to start again.
import widgets/dialog
import widgets/toasts
import ../state/changes
import ../state/library
import ../state/navigation

pub action ask_to_empty() {
  skip if running

  seen = copy library.notebook
  count = seen.notes.size.with_noun("note", "notes")
  detail = "This deletes the {count} in this one. To keep a copy, export first."
  if await dialog.confirm(
    "Start an empty notebook?",
    detail: detail,
    accept: "Delete all notes",
    is_destructive: true,
  ) {
    if changes.remove_all(seen) {
      navigation.start_over()
    } else {
      toasts.show("Another tab has changed the notes, so nothing was deleted.")
    }
  }
}

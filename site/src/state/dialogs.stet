// Which dialog is open. Each names its note by id, so it can't come to act on a different one.
import ../rules/title { Title }

pub type Dialog =
  | help
  | import_notes
  | new_note
  | add_name(Int)
  | remove_name(Int, Title)
  | rename(Int)
  | merge(from: Int, into: Int?)

pub var shown: Dialog? = none

pub fn open(dialog: Dialog) { @shown = dialog }

pub fn close() { @shown = none }

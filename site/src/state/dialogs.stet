// Which dialog is open. Each names its note by id, so it can't come to act on a different one.

pub type Dialog = help | import_notes | new_note | rename(Int) | merge(from: Int, into: Int?)

pub var shown: Dialog? = none

pub fn open(dialog: Dialog) { @shown = dialog }

pub fn close() { @shown = none }

// The notes whose changes may not be on disk yet. The life of one goes like this:
//
// 1. A save gives the note's record to the browser's storage, and the note is waiting (`add`).
// 2. If storage is full, the record stays in this tab, and is tried again with the next save.
// 3. If another tab saves meanwhile, the record may have names that are out of date. So each time,
//    a correction is worked out (`correct`), and the page shows that in its place (`latest`).
// 4. The next save sends the correction in place of the record (`take_corrections`).
// 5. Once a save finds every earlier one on disk, no note is waiting (`start_over`).
//
// Nearly every note goes straight from the first step to the last.
import ./late_save { with_saved_names }
import ./notebook { Notebook }
import ./saved { SavedNote, from_saved, to_saved }

pub type Waiting {
  pub readonly ids: Set<Int> = Set(),
  // The notebook without the waiting changes, which tells the names that those changed themselves.
  last_saved: Notebook = Notebook(),
  // What other tabs have saved since. It becomes `last_saved` when the corrections go out.
  saved_since: Notebook? = none,
  corrections: Map<Int, SavedNote> = Map(),
}

pub fn Waiting.new() -> Waiting { Waiting {} }

pub fn Waiting.add(edit self, id: Int) { @ids.add(id) }

// Takes the waiting records, and the notebook as it is on disk.
pub fn Waiting.correct(edit self, records: [SavedNote], take on_disk: Notebook) {
  for record in records {
    correction = @correction_of(record, on_disk)
    _ = @corrections.swap_remove(record.id)
    if correction != record { @corrections[record.id] = correction }
  }

  @saved_since = on_disk
}

// Each correction begins afresh from the record, so that an earlier one isn't taken for a rename.
// But a note that another tab has deleted comes back with the names that it last had.
fn Waiting.correction_of(self, record: SavedNote, on_disk: Notebook) -> SavedNote {
  start = if on_disk.notes.has(record.id) { record } else { @latest(record) }
  to_saved(with_saved_names(from_saved([start]).notes[record.id], @last_saved, on_disk))
}

// The record's correction, or the record itself if it needs none.
pub fn Waiting.latest(self, record: SavedNote) -> SavedNote {
  @corrections.get(record.id) else record
}

pub fn Waiting.has_corrections(self) -> Bool { not @corrections.is_empty() }

// The caller has to save these.
pub fn Waiting.take_corrections(edit self) -> List<SavedNote> {
  if @saved_since.take() is some(on_disk) { @last_saved = on_disk }
  replace(edit @corrections, Map()).values()
}

pub fn Waiting.start_over(edit self, take saved: Notebook) {
  @ids.clear()
  @last_saved = saved
}

// The versions of the notebook that Undo and Redo lead to.
import extra/undo { History }
import ../rules/notebook { Notebook }
import ./library

// `made_by` names the change that led to this version, as in "renaming “Fog”".
data Version { notebook: Notebook, made_by: Text }

var versions = History<Version>.new(max_steps: 50)

// The name of the change that led to the open notebook.
var latest_change = ""

// The note that's being typed in. All of one spell of typing is undone together.
var typing_in: Int? = none

pub live can_undo = @versions.can_undo()
pub live can_redo = @versions.can_redo()

// Keeps the open notebook, which this change is about to replace.
pub fn record(change: Str) {
  @versions.record(open_version())
  @latest_change = change
  finish_typing()
}

pub fn record_typing(id: Int, change: Str) {
  if @typing_in != id { record(change) }
  @typing_in = id
}

pub fn finish_typing() { @typing_in = none }

// Returns the notebook to save, and the name of the change that it undoes.
pub fn step_back() -> (Notebook, Text)? {
  var version = open_version()
  if not @versions.undo(edit version) { return none }
  finish_typing()
  undone = replace(edit @latest_change, version.made_by)
  (version.notebook, undone)
}

// Returns the notebook to save, and the name of the change that it makes again.
pub fn step_forward() -> (Notebook, Text)? {
  var version = open_version()
  if not @versions.redo(edit version) { return none }
  finish_typing()
  @latest_change = version.made_by
  (version.notebook, @latest_change)
}

pub fn clear() {
  @versions.clear()
  @latest_change = ""
  finish_typing()
}

fn open_version() -> Version {
  Version { notebook: library.notebook, made_by: @latest_change }
}

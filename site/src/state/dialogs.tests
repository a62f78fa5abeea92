// A dialog can stay open for as long as she likes, while she works in another tab.
import test_tabs { BrowserTab, open_tab, role, wait }
import ../helpers { ask_to_empty, open_notebook, preview_merge, preview_rename, start_writing }

with test_tabs

// Each of these begins at Fog, and ends with a press of its button.
table Errand | button: Str {
  write      | "Done"
  create     | "Start writing"
  rename     | "Rename note"
  merge_away | "Merge notes"
  merge_in   | "Merge notes"
  delete     | "Delete note"
  empty      | "Delete all notes"
}

fn begin(tab: BrowserTab, errand: Errand, typed: Str) {
  match errand {
    :write => start_writing(tab, typed)
    :create => {
      tab.click("New note")
      tab.type("Title", typed)
    }
    :rename => preview_rename(tab, typed)
    :merge_away | :merge_in => {
      preview_merge(tab, "Words")
      if errand == :merge_in { tab.click("Swap them") }
    }
    :delete => tab.click("Delete")
    :empty => ask_to_empty(tab)
  }
}

// The dialog may have gone with its note.
fn finish(tab: BrowserTab, errand: Errand) {
  button = role(:button, errand.button)
  if tab.count(button) == 1 and tab.is_enabled(button) { tab.click(button) }
  wait(1s)
}

fn can_find(tab: BrowserTab, word: Str) -> Bool {
  tab.type("Search", word)
  tab.count(role(:option)) > 0
}

test "a late answer to any dialog keeps the words that another tab has saved" {
  set_time_limit(5m)
  late = Errand.all[each(1..Errand.all.size)]
  meanwhile = Errand.all[each(0..Errand.all.size)]
  (first, second) = (open_notebook(), open_tab("/"))
  for tab in [first, second] { tab.set_frame_rate(4) }

  wait(1s)
  begin(first, late, "Mist")
  begin(second, meanwhile, "Gloaming")
  finish(second, meanwhile)
  finish(first, late)

  // Renaming a note does drop its title, which the dialog shows by then. A merge keeps it as a
  // name.
  expect can_find(second, "Gloaming")
    == (meanwhile is :write | :create or (meanwhile == :rename and late != :rename))

  // This is in Words, which a merge may have moved into Fog.
  expect can_find(second, "Skerry") == (meanwhile != :empty)
}

import test_tabs { open_tab, wait }
import ../helpers { begin_note, heading, open_notebook, reload, text_of, write }

with test_tabs

test "the sample comes back by Undo, and not by a reload" {
  tab = open_tab("/")
  wait(1s)
  tab.click("Start your own notebook")
  tab.click("Delete all notes")
  tab.click("Undo")
  expect heading(tab) == "Ada Rae"
  tab.click("Start your own notebook")
  tab.click("Delete all notes")
  reload(tab)
  expect heading(tab) == "An empty notebook"
}

test "the sample's notice stays until there's a note of the writer's own, even an empty one" {
  tab = open_tab("/")
  wait(1s)
  write(tab, "Mine.")
  expect heading(tab) == "Ada Rae" and tab.is_visible("Start your own notebook")
  begin_note(tab, "Chapter one")
  tab.click("Done")
  expect not tab.is_visible("Start your own notebook")
  tab.click("Undo")
  expect tab.is_visible("Start your own notebook") and text_of(tab, "Ada Rae") == "Mine."
}

test "a saved note that's damaged is reported, and the rest still open" {
  tab = open_notebook()
  tab.store_file("notes/5", "not a note")
  reload(tab)
  expect tab.is_visible("Some saved notes couldn't be read, and aren't shown.")
  expect heading(tab) == "Fog"
}

import test_tabs { css, wait }
import ../helpers { ask_to_empty, empty_notebook, heading, open_notebook, store_note, text_of }

with test_tabs

test "an empty notebook has every screen, and a way to begin" {
  tab = open_notebook()
  empty_notebook(tab)
  for screen in ["Map", "All notes", "Loose ends"] {
    tab.click(screen)
    expect heading(tab) == screen
  }

  expect tab.texts(css(".count")) == ["0", "0", "0"]
  tab.click("Desk")
  tab.click("Write the first note")
  tab.type("Title", "Beginning")
  tab.press("enter")
  expect heading(tab) == "Beginning" and tab.is_focused("Text")
}

test "emptying the notebook doesn't delete a note that arrived after she was asked" {
  tab = open_notebook()
  ask_to_empty(tab)
  store_note(tab, 5000, "Chapter one", "From another tab.")
  wait(1s)
  tab.click("Delete all notes")
  expect tab.is_visible("Another tab has changed the notes, so nothing was deleted.")
  expect text_of(tab, "Chapter one") == "From another tab."
}

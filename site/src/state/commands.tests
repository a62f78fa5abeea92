import test_tabs { css, wait }
import ../helpers {
  follow, heading, open_another_tab, open_notebook, open_with, start_writing, text_of, trail,
}

with test_tabs

test "undoing a merge brings back the note, its links and its step on the trail" {
  tab = open_notebook()
  follow(tab, "Tower")
  tab.press("r")
  tab.type("New title", "Words")
  tab.click("Merge with it")
  tab.click("Merge notes")
  tab.click("Undo")
  expect tab.is_visible("Undid merging “Tower”.") and trail(tab) == ["Fog", "Tower"]
  tab.click("Redo")
  expect trail(tab) == ["Fog", "Words"]
  tab.press("ctrl+z")
  expect tab.is_disabled("Undo")
  expect text_of(tab, "Words") == "Skerry and smirr."
  expect text_of(tab, "Fog").contains("[Tower]")
}

test "each spell of typing is undone as one step" {
  tab = open_notebook()
  for spell in ["One", "Two"] {
    tab.press("e")
    tab.type("Text", spell)
    tab.type("Text", "{spell}, at more length.")
    tab.press("escape")
  }

  tab.click("Undo")
  expect tab.texts(css(".prose")) == ["One, at more length."]
  tab.click("Undo")
  expect tab.has_text(css(".prose"), "It hides the Reef") and tab.is_disabled("Undo")
}

test "Undo and Redo each name the change to the suggestions that they reverse or repeat" {
  tab = open_with([("Log", "The fog lay."), ("Fog", "")])
  for button in ["Dismiss Fog in Log", "Bring back dismissed suggestions", "Link Fog in Log"] {
    tab.click(button)
    wait(1s)
  }

  for change in ["linking to “Fog”", "bringing back suggestions", "dismissing “Fog”"] {
    expect not tab.is_visible("Undid {change}.")
    tab.press("ctrl+z")
    expect tab.is_visible("Undid {change}.")
  }

  expect tab.texts(css(".prose [role=button]")) == ["fog"]
  tab.press("ctrl+shift+z")
  expect tab.is_visible("Redid dismissing “Fog”.")
  expect tab.texts(css(".prose [role=button]")) == [] and text_of(tab, "Log") == "The fog lay."
}

test "Undo takes back the last 50 changes, and no more" {
  set_time_limit(2m)
  tab = open_notebook()
  for number in 1..=51 {
    tab.press("r")
    tab.type("New title", "Fog {number}")
    tab.press("enter")
  }

  for _ in 0..50 { tab.press("ctrl+z") }

  expect heading(tab) == "Fog 1" and tab.is_disabled("Undo")
  expect tab.texts(css(".backlinks mark")) == ["Fog 1", "Fog 1", "Fog 1"]
}

test "Undo can't erase what another tab has written" {
  first = open_notebook()
  first.click("Link Fog in Haar")
  expect first.is_enabled("Undo")
  second = open_another_tab()
  start_writing(second, "Newer.")
  wait(1s)
  expect first.is_disabled("Undo")
}

test "keys move along the trail, and reach the search and the help" {
  tab = open_notebook()
  follow(tab, "Tower")
  tab.press(",")
  tab.press(",")
  expect heading(tab) == "Fog"
  tab.press(".")
  expect heading(tab) == "Tower"
  tab.press("?")
  tab.click("Close")
  tab.press("/")
  expect tab.is_focused("Search")
}

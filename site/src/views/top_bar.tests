import test_tabs { css, role }
import ../helpers { heading, open_notebook, open_with, start_writing, trail }

with test_tabs

test "a search lists titles first, and then the sentences that match" {
  tab = open_notebook()
  tab.type("Search", "TOWER")
  expect tab.texts(css(".hit :is(b, p)"))
    == ["Tower", "Fog", "It hides the Reef and the Tower.", "Fog bell", "It hangs in the tower."]
  tab.press("enter")
  expect trail(tab) == ["Fog", "Tower"] and tab.value("Search") == ""
}

test "a search finds a note by another name, and says which" {
  tab = open_with([("Tam Rae", ""), ("Ada Rae|Ada|Miss Rae", "")])
  tab.type("Search", "miss")
  expect tab.texts(css(".hit")) == ["Ada Rae (also called Miss Rae)"]
  tab.press("enter")
  expect trail(tab) == ["Tam Rae", "Ada Rae"]
}

test "a new note opens for writing, with any backlinks that were waiting for it" {
  tab = open_notebook()
  tab.click("New note")
  tab.type("Title", "[REEF]")
  expect tab.is_disabled("Start writing")
  tab.type("Title", "REEF")
  tab.press("enter")
  expect heading(tab) == "REEF" and tab.is_focused("Text")
  expect tab.texts(css(".backlinks h2")) == ["Backlinks 2"]
}

test "New note warns of brackets and of a title that's taken, but not of a blank" {
  tab = open_notebook()
  tab.click("New note")
  for (typed, warning, can_go_on) in [
    (" ", "", false),
    ("a[b", "A title can't have square brackets.", false),
    ("Gull", "", true),
    ("words", "You already have a note with this title.", true),
  ] {
    tab.type("Title", typed)
    expect tab.texts(css("form [role=alert]")).join("|") == warning
    expect tab.is_enabled(css("form .primary")) == can_go_on
  }
}

test "a new note never replaces one that has its title" {
  tab = open_notebook()
  tab.click("New note")
  tab.type("Title", "words")
  tab.click("Open it")
  expect tab.value("Text") == "Skerry and smirr."
}

test "a phrase is found as it reads, though a link is in it" {
  tab = open_notebook()
  tab.type("Search", "hides the reef and")
  expect tab.texts(css(".hit :is(b, mark)")) == ["Fog", "hides the Reef and"]
}

test "a search lists eight notes and a bracket offers seven, the latest to be edited first" {
  days = List.filled_by(10, index => "Day {index + 1}")
  tab = open_with([("Log", "")] + days.map(day => (day, "")))
  tab.type("Search", "day")
  expect tab.texts(css(".hit")) == days[..8]
  start_writing(tab, "[day")
  expect tab.texts(role(:option)) == days[..7] + ["day (not written yet)"]
}

import test_tabs { BrowserTab, css, role, wait }
import ../helpers {
  delete, follow, heading, listed_titles, merge, open_and_merge, open_another_tab, open_note,
  open_notebook, open_with, other_names, preview_merge, preview_rename, reload, rename,
  start_writing, store_note, text_of, trail, write,
}

with test_tabs

test "a rename updates the links and the trail, and no other text" {
  tab = open_notebook()
  preview_rename(tab, " Mist ")
  expect tab.is_visible("3 links will be updated. No other text changes.")
  expect tab.is_visible("The old title stays in 1 mention without a link.")
  expect tab.texts(css(".changes del")) == ["fog", "Fog", "Fog"]
  expect tab.texts(css(".changes ins")) == ["Mist", "Mist", "Mist"]
  tab.press("enter")
  expect tab.is_visible("Renamed to “Mist”, with 3 links updated.")
  expect trail(tab) == ["Mist"] and tab.texts(css(".backlinks mark")) == ["Mist", "Mist", "Mist"]
  expect text_of(tab, "Fog bell")
    == "Cast in bronze. It's rung in [Mist], and only in [Mist]. It hangs in the tower."
  expect text_of(tab, "Haar")
    == "A cold wind. It brings fog from the sea. No fog bell carries in it."
}

test "a title that can't be used is explained, and Enter doesn't force it" {
  tab = open_notebook()
  tab.click("Rename")
  for title in [" ", "Fog [2]", "tower"] {
    tab.type("New title", title)
    tab.press("enter")
    expect tab.is_disabled(role(:button, "Rename note"))
      and tab.count(css("form [role=alert]")) == 1
  }

  tab.click("Merge with it")
  expect tab.is_visible("Merge “Fog” into “Tower”")
  tab.click("Cancel")
  tab.click("Rename")
  expect tab.value("New title") == "Fog"
}

test "a merge keeps both texts, and the links and the trail follow it" {
  tab = open_notebook()
  follow(tab, "Tower")
  follow(tab, "Haar")
  tab.click("Merge")
  expect tab.texts(role(:option)) == ["Fog", "Fog bell", "Tower", "Words"]
  tab.click(role(:option, "Words"))
  tab.click("Keep “Haar” as another name")
  tab.click("Merge notes")
  expect tab.is_visible("Merged into “Words”, with 1 link updated.")
  expect trail(tab) == ["Fog", "Tower", "Words"]
  expect tab.texts(css(".backlinks p")) == ["So does Words."]
  expect text_of(tab, "Words")
    == "Skerry and smirr.\n\nA cold wind. It brings fog from the sea. No fog bell carries in it."
  open_note(tab, "Haar")
  expect tab.is_visible("Write this note")
}

test "the note to keep is listed once, and can be found by another name" {
  tab = open_with([("Haar|Cold mist", ""), ("Fog|Mist|Sea mist", "")])
  tab.click("Merge")
  expect tab.texts(role(:option)) == ["Fog"]
  tab.type("Note to keep", "mis")
  expect tab.texts(role(:option)) == ["Fog (also called Mist)"]
}

test "a merge can be turned round" {
  tab = open_notebook()
  tab.click("Merge")
  tab.type("Note to keep", "haa")
  tab.press("enter")
  tab.click("Swap them")
  tab.click("Merge notes")
  expect heading(tab) == "Fog" and tab.texts(css(".backlinks h2")) == ["Backlinks 4"]
}

test "a tab that's writing in a note takes in another tab's rename" {
  writer = open_notebook()
  start_writing(writer, "By the [tower].")
  renamer = open_another_tab("/#note/-/-/Tower")
  rename(renamer, "Lighthouse")
  wait(1s)
  expect writer.value("Text") == "By the [Lighthouse]."
}

test "a note is deleted only after a yes, and its backlinks stay" {
  tab = open_notebook()
  tab.click("Delete")
  tab.click("Cancel")
  delete(tab)
  expect tab.is_visible("Write this note") and tab.texts(css(".backlinks h2")) == ["Backlinks 3"]
}

test "a note that's renamed and then deleted leaves a page under its last title" {
  tab = open_notebook()
  rename(tab, "Mist")
  delete(tab)
  reload(tab)
  expect trail(tab) == ["Mist"] and tab.texts(css(".backlinks h2")) == ["Backlinks 3"]
}

test "a note that was reached by its title alone stays open through a rename" {
  tab = open_notebook()
  open_note(tab, "Tower")
  rename(tab, "100% light/dark? #2")
  expect heading(tab) == "100% light/dark? #2"
  reload(tab)
  expect trail(tab) == ["Fog", "100% light/dark? #2"]
}

test "typing in the rename dialog replaces the old title" {
  tab = open_notebook()
  tab.press("r")
  tab.press("x")
  expect tab.value("New title") == "x"
}

test "a merge is still whole after a reload" {
  tab = open_notebook()
  merge(tab, "Haar")
  wait(1s)
  reload(tab)
  expect heading(tab) == "Haar" and tab.texts(css(".backlinks h2")) == ["Backlinks 4"]
  expect listed_titles(tab) == ["Fog bell", "Haar", "Tower", "Words"]
}

test "a note that got a number in a clash between tabs keeps it, and so its links" {
  tab = open_notebook()
  store_note(tab, 6, "Fog", "From another tab.")
  wait(1s)
  write(tab, "See [Fog (2)].")
  rename(tab, "Mist")
  wait(1s)
  tab.reload()
  open_note(tab, "Fog (2)")
  expect tab.texts(css(".prose")) == ["From another tab."]
}

test "a note isn't deleted if another tab has written in it since she was asked" {
  tab = open_notebook()
  tab.click("Delete")
  store_note(tab, 1, "Fog", "From another tab.")
  wait(1s)
  tab.click("Delete note")
  expect tab.texts(css(".prose")) == ["From another tab."]
  expect tab.is_visible("Another tab has changed “Fog”, so nothing was deleted here.")
  delete(tab)
  expect tab.is_visible("Write this note")
}

test "a rename says which links to an unwritten title it will take over" {
  tab = open_with([("Tower", ""), ("Log", "[Tower] above [Reef], a bad [reef]. [Cove].")])
  updated = "1 link will be updated. No other text changes."
  tab.click("Rename")
  for title in ["Spire", "TOWER"] {
    tab.type("New title", title)
    expect tab.texts(css("form > p")) == [updated]
  }

  tab.type("New title", "Cove")
  expect tab.is_visible("1 link to the unwritten “Cove” will now lead to this note.")
  tab.type("New title", "Reef")
  expect tab.texts(css("form > p"))
    == [updated, "2 links to the unwritten “Reef” will now lead to this note."]
  tab.press("enter")
  expect heading(tab) == "Reef" and tab.texts(css(".backlinks h2")) == ["Backlinks 3"]
}

test "a merge keeps what was dismissed in the note that goes, and dismisses no other title" {
  tab = open_with([
    ("Draft", "He will go."),
    ("Plan", "She will stay. Bill agrees."),
    ("Will", ""),
    ("Bill", ""),
  ])
  tab.click("Dismiss Will in Draft")
  open_and_merge(tab, "Draft", "Plan")
  expect tab.texts(css(".outgoing .suggested h3")) == ["Bill"]
  reload(tab)
  expect heading(tab) == "Plan" and tab.texts(css(".outgoing .suggested h3")) == ["Bill"]
  open_and_merge(tab, "Will", "Bill", keeps_old_title: each(true, false))
  open_note(tab, "Plan")
  expect tab.texts(css(".outgoing .suggested h3")) == ["Bill"]
}

test "a preview counts the old title in the note's own text, and where it was dismissed" {
  tab = open_with([
    ("Fog", "Fog comes at dawn."), ("Fog bell", ""), ("Log", "The fog lay."),
    ("Boat", "More fog. [Fog]."), ("Tower", "The fog bell rang."),
  ])
  tab.click("Dismiss Fog in Log")
  if each(true, false) { preview_rename(tab, "Mist") } else { preview_merge(tab, "Tower") }

  expect tab.is_visible("1 link will be updated. No other text changes.")
  expect tab.is_visible("The old title stays in 3 mentions without a link.")
}

const ada_and_log: List<(Text, Text)> = [
  ("Ada Rae|Ada", ""),
  ("Log", "[Ada] is [ada rae]. Ask Ada Rae."),
]

test "a rename rewrites just the links by the old title, which she may keep as another name" {
  (tab, is_kept) = (open_with(ada_and_log), each(false, true))
  tab.click("Rename")
  expect tab.is_visible("It has 2 links to keep working.")
  tab.type("New title", "Ada Muir")
  expect tab.is_visible("1 link will be updated. No other text changes.")
  expect tab.is_visible("The old title stays in 1 mention without a link.")
  expect not tab.is_checked("Keep “Ada Rae” as another name")
  if is_kept { tab.click("Keep “Ada Rae” as another name") }
  tab.click(role(:button, "Rename note"))
  expect tab.is_visible("Renamed to “Ada Muir”, with 1 link updated.")
  expect other_names(tab) == if is_kept { ["Ada", "Ada Rae"] } else { ["Ada"] }
  expect tab.texts(css(".backlinks h2")) == ["Backlinks 2"]
  expect text_of(tab, "Log") == "[Ada] is [Ada Muir]. Ask Ada Rae."
  expect tab.texts(css(".prose [role=button]")) == [if is_kept { "Ada Rae" } else { "Ada" }]
}

test "a note can be renamed to one of its other names, which leaves the list" {
  tab = open_with(ada_and_log)
  preview_rename(tab, "Ada")
  expect tab.count(css("form .warning, form [role=alert]")) == 0
  tab.press("enter")
  expect heading(tab) == "Ada" and other_names(tab) == []
  expect text_of(tab, "Log") == "[Ada] is [Ada]. Ask Ada Rae."
}

test "a respelling doesn't offer to keep the old title, or keep it" {
  tab = open_with(ada_and_log)
  preview_rename(tab, "Ada Muir")
  tab.click("Keep “Ada Rae” as another name")
  tab.type("New title", "ADA RAE")
  expect tab.count(role(:checkbox)) == 0
  tab.click(role(:button, "Rename note"))
  expect heading(tab) == "ADA RAE" and other_names(tab) == ["Ada"]
}

test "a merge keeps the title that goes unless she unticks it, and one Undo brings back both notes" {
  log = "[Haar], or [sea fret]. The haar came."
  tab = open_with([("Haar|Sea fret", "Cold."), ("Fog", "Thick."), ("Log", log)])
  is_kept = each(true, false)
  preview_merge(tab, "Fog")
  expect tab.is_visible("1 link will be updated. No other text changes.")
  expect tab.is_checked("Keep “Haar” as another name")
  if not is_kept { tab.click("Keep “Haar” as another name") }
  tab.click("Merge notes")
  expect other_names(tab) == if is_kept { ["Haar", "Sea fret"] } else { ["Sea fret"] }
  expect tab.texts(css(".incoming .count")) == if is_kept { ["2", "1"] } else { ["2"] }
  expect text_of(tab, "Log") == "[Fog], or [sea fret]. The haar came."
  tab.click("Undo")
  expect text_of(tab, "Log") == log
  expect text_of(tab, "Fog") == "Thick." and other_names(tab) == []
  expect text_of(tab, "Haar") == "Cold." and other_names(tab) == ["Sea fret"]
}

// The sentences that count the links, above the lines that will change.
fn link_counts(tab: BrowserTab) -> List<Text> {
  tab.texts(css("form > p > :is(b, span):not(.muted)"))
}

test "a rename or a merge counts the links by other names, if there are any" {
  (log, kept) = each(
    ("[Ada] is [Ada Rae]. [Ada] rose.", "2 links by other names keep their words."),
    ("[Ada] is [Ada Rae].", "1 link by another name keeps its words."),
  )
  tab = open_with([("Ada Rae|Ada", ""), ("Log", log)])
  preview_rename(tab, "Ada Muir")
  expect link_counts(tab) == ["1 link will be updated. No other text changes.", kept]
  tab.click("Cancel")
  preview_merge(tab, "Log")
  expect link_counts(tab) == ["1 link will be updated. No other text changes.", kept]
  tab.click("Swap them")
  expect link_counts(tab) == ["0 links will be updated. No other text changes."]
  tab.click("Cancel")
  open_note(tab, "Log")
  preview_rename(tab, "Diary")
  expect link_counts(tab) == ["0 links will be updated. No other text changes."]
}

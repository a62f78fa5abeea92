import test_tabs { BrowserTab, css, role, wait }
import ../helpers {
  add_name, heading, open_another_tab, open_note, open_with, other_names, preview_rename,
  remove_name, store_note, text_of,
}

with test_tabs

fn backlinks_heading(tab: BrowserTab) -> Text { tab.texts(css(".backlinks h2")).join("|") }

test "a name is added and removed after a warning, as one step that changes no text" {
  log = "[Ada] woke. [Ada Rae] rose. Miss Rae wrote."
  tab = open_with([("Ada Rae", ""), ("Log", log)])
  add_name(tab, "Miss Rae")
  tab.click("Add another name")
  tab.type("Other name", " Ada ")
  expect tab.is_visible("1 link to the unwritten “Ada” will now lead to this note.")
  tab.press("enter")
  expect other_names(tab) == ["Ada", "Miss Rae"]
  expect tab.texts(css(".backlinks :is(h2, h3, mark)")) == ["Backlinks 2", "Log", "Ada", "Ada Rae"]
  expect text_of(tab, "Log") == log and tab.texts(css(".citations h3")) == ["Ada Rae"]
  tab.click("Loose ends")
  expect tab.is_visible("Every link leads to a note.")

  wait(1s)
  tab.reload()
  open_note(tab, "Ada Rae")
  tab.click("Remove the name Ada")
  expect tab.is_visible("1 link will lead to an unwritten page. No text changes.")
  tab.click("Remove name")
  expect other_names(tab) == ["Miss Rae"] and tab.is_focused("Add another name")
  expect backlinks_heading(tab) == "Backlinks 1" and text_of(tab, "Log") == log
  tab.click("Undo")
  open_note(tab, "Ada Rae")
  expect other_names(tab) == ["Ada", "Miss Rae"] and backlinks_heading(tab) == "Backlinks 2"
}

test "a name that's in use is refused, saying whose it is" {
  tab = open_with([("Tam Rae", ""), ("Ada Rae|Ada|Miss Rae", "")])
  tab.click("Add another name")
  for (name, refusal) in [
    ("ADA", "“ADA” is another name for “Ada Rae”."),
    ("ada rae", "There's already a note called “Ada Rae”."),
    ("tam rae", "There's already a note called “Tam Rae”."),
    ("a[b", "A name can't have square brackets."),
  ] {
    tab.type("Other name", name)
    tab.press("enter")
    expect tab.texts(css("form [role=alert]")) == [refusal] and tab.is_disabled("Add name")
  }

  tab.click("Cancel")
  expect other_names(tab) == [] and tab.is_disabled("Undo")
}

test "Rename and New note treat another note's name as they do its title" {
  tab = open_with([("Tam Rae", ""), ("Ada Rae|Ada|Miss Rae", "Thorough.")])
  preview_rename(tab, "Ada")
  expect tab.is_disabled(role(:button, "Rename note"))
  tab.click("Merge with it")
  expect tab.is_visible("Merge “Tam Rae” into “Ada Rae”")
  tab.click("Cancel")
  tab.click("New note")
  tab.type("Title", "Ada")
  expect tab.is_visible("“Ada” is another name for “Ada Rae”.")
  tab.click("Open it")
  expect heading(tab) == "Ada Rae" and tab.value("Text") == "Thorough."
}

test "a name that another tab gives out while she's typing it is refused" {
  first = open_with([("Ada Rae", ""), ("Tam Rae", "")])
  second = open_another_tab("/#note/-/-/Tam%20Rae")
  first.click("Add another name")
  first.type("Other name", "Rae")
  add_name(second, "Rae")
  wait(1s)
  expect first.is_visible("“Rae” is another name for “Tam Rae”.") and first.is_disabled("Add name")
}

test "if two tabs give out a name at once, one note keeps it, and the other doesn't get it later" {
  tab = open_with([("Ada Rae|Rae", ""), ("Tam Rae", ""), ("Log", "[Rae]")])
  store_note(tab, 2, "Tam Rae|Rae|Log|Tam", "")
  open_note(tab, "Tam Rae")
  expect other_names(tab) == ["Tam"] and backlinks_heading(tab) == "Backlinks 0"
  open_note(tab, "Ada Rae")
  expect other_names(tab) == ["Rae"] and backlinks_heading(tab) == "Backlinks 1"
  remove_name(tab, "Rae")
  wait(1s)
  tab.reload()
  open_note(tab, "Tam Rae")
  expect other_names(tab) == ["Tam"]
}

test "two tabs that add one name at the same moment agree on whose it is" {
  first = open_with([("Ada Rae", ""), ("Tam Rae", ""), ("Log", "[Rae]")])
  second = open_another_tab("/#note/-/-/Tam%20Rae")
  for tab in [first, second] {
    tab.click("Add another name")
    tab.type("Other name", "Rae")
  }

  for tab in [first, second] { tab.press("enter") }

  wait(1s)
  expect [first, second].map(tab => (other_names(tab), backlinks_heading(tab)))
    == [(["Rae"], "Backlinks 1"), ([], "Backlinks 0")]
}

test "the question about removing a name goes if another tab makes it the title" {
  tab = open_with([("Ada Rae|Ada", "")])
  tab.click("Remove the name Ada")
  store_note(tab, 1, "Ada", "")
  wait(1s)
  expect tab.count(role(:button, "Remove name")) == 0 and heading(tab) == "Ada"
}

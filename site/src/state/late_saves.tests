// A change that the browser can't save waits in its tab, and goes out with that tab's next save.
import test_tabs { BrowserTab, css, open_tab, wait }
import ../helpers { add_name, box, open_note, open_with, other_names, text_of }

with test_tabs

fn open_twice(notes: [(Text, Text)]) -> (BrowserTab, BrowserTab) {
  tabs = (open_with(notes), open_tab("/"))
  wait(1s)
  tabs
}

fn while_full(tab: BrowserTab, steps: fn()) {
  tab.set_storage_full(true)
  steps()
  wait(1s)
  tab.set_storage_full(false)
}

fn write(tab: BrowserTab, title: Str, text: Str) {
  open_note(tab, title)
  tab.click("Edit")
  tab.type("Text", text)
  tab.click("Done")
  wait(1s)
}

fn rename(tab: BrowserTab, title: Str, new_title: Str) {
  open_note(tab, title)
  tab.click("Rename")
  tab.type("New title", new_title)
  tab.press("enter")
  wait(1s)
}

fn remove_name(tab: BrowserTab, name: Str) {
  tab.click("Remove the name {name}")
  tab.click("Remove name")
  wait(1s)
}

fn titles(tab: BrowserTab) -> List<Text> {
  tab.click("All notes")
  tab.texts(css("td a"))
}

// Checks what both tabs show, and then what was saved.
fn check_everywhere(first: BrowserTab, second: BrowserTab, check_tab: fn(BrowserTab)) {
  check_tab(first)
  check_tab(second)
  second.reload()
  wait(1s)
  check_tab(second)
}

test "a tick that's saved late leaves another tab's rename whole" {
  (first, second) = open_twice([("Fog", "- [ ] Look"), ("Log", "In [Fog]."), ("Other", "")])
  while_full(second, () => second.click(box(1)))
  rename(first, "Fog", "Mist")
  write(second, "Other", "a")
  check_everywhere(first, second, tab => {
    expect titles(tab) == ["Log", "Mist", "Other"]
    expect ["Log", "Other", "Mist"].map(title => text_of(tab, title))
      == ["In [Mist].", "a", "- [x] Look"]
    expect tab.texts(css(".backlinks h2")) == ["Backlinks 1"]
    tab.click("Loose ends")
    expect tab.is_visible("Every link leads to a note.")
  })
}

test "writing that's saved late leaves the other names as another tab saved them" {
  (first, second) = open_twice([("Fog|Haar", ""), ("Log", ""), ("Other", "")])
  while_full(second, () => write(second, "Fog", "Thick."))
  remove_name(first, "Haar")
  add_name(first, "Fret")
  write(first, "Log", "In [Fret].")
  write(second, "Other", "a")
  check_everywhere(first, second, tab => {
    expect text_of(tab, "Fog") == "Thick." and other_names(tab) == ["Fret"]
    expect tab.texts(css(".backlinks h2")) == ["Backlinks 1"]
  })
}

// A change that the browser can't save waits in its tab, and goes out with that tab's next save.
import test_tabs { BrowserTab, css, wait }
import ../helpers {
  add_name, begin_note, box, delete, heading, listed_titles, open_and_merge, open_and_rename,
  open_and_write, open_note, open_twice, other_names, reload, remove_name, rename, shown_ticks,
  text_of,
}

with test_tabs

fn while_full(tab: BrowserTab, steps: fn()) {
  tab.set_storage_full(true)
  steps()
  wait(1s)
  tab.set_storage_full(false)
}

// Each note's names, written as "Title|Other name|Another".
fn all_names(tab: BrowserTab) -> List<Text> {
  listed_titles(tab).map(title => {
    open_note(tab, title)
    ([title] + other_names(tab)).join("|")
  })
}

// Checks what both tabs show, and then what was saved.
fn check_everywhere(first: BrowserTab, second: BrowserTab, check_tab: fn(BrowserTab)) {
  check_tab(first)
  check_tab(second)
  reload(second)
  check_tab(second)
}

test "a tick that's saved late leaves another tab's rename whole" {
  (first, second) = open_twice([("Fog", "- [ ] Look"), ("Log", "In [Fog]."), ("Other", "")])
  while_full(second, () => second.click(box(1)))
  open_and_rename(first, "Fog", "Mist")
  open_and_write(second, "Other", "a")
  check_everywhere(first, second, tab => {
    expect listed_titles(tab) == ["Log", "Mist", "Other"]
    expect ["Log", "Other", "Mist"].map(title => text_of(tab, title))
      == ["In [Mist].", "a", "- [x] Look"]
    expect tab.texts(css(".backlinks h2")) == ["Backlinks 1"]
    tab.click("Loose ends")
    expect tab.is_visible("Every link leads to a note.")
  })
}

test "writing that's saved late leaves the other names as another tab saved them" {
  (first, second) = open_twice([("Fog|Haar", ""), ("Log", ""), ("Other", "")])
  while_full(second, () => open_and_write(second, "Fog", "Thick."))
  remove_name(first, "Haar")
  wait(1s)
  add_name(first, "Fret")
  open_and_write(first, "Log", "In [Fret].")
  open_and_write(second, "Other", "a")
  check_everywhere(first, second, tab => {
    expect text_of(tab, "Fog") == "Thick." and other_names(tab) == ["Fret"]
    expect tab.texts(css(".backlinks h2")) == ["Backlinks 1"]
  })
}

test "a waiting rename keeps a name that another tab added, and its text is the later save" {
  (first, second) = open_twice([("Fog", ""), ("Log", "In [Fog]."), ("Other", "")])
  while_full(second, () => {
    open_and_write(second, "Fog", "Thick.")
    open_and_rename(second, "Fog", "Mist")
  })

  add_name(first, "Fret")
  open_and_write(first, "Fog", "Thin.")
  open_and_write(second, "Other", "a")
  check_everywhere(first, second, tab => {
    expect all_names(tab) == ["Log", "Mist|Fret", "Other"]
    expect ["Log", "Mist"].map(title => text_of(tab, title)) == ["In [Mist].", "Thick."]
  })
}

test "a waiting note follows a rename and its Undo, and can be written in again" {
  (first, second) = open_twice([("Fog", "- [ ] Look"), ("Log", "In [Fog].")])
  while_full(second, () => second.click(box(1)))
  open_and_rename(first, "Fog", "Mist")
  expect heading(second) == "Mist" and shown_ticks(second) == [true] and second.is_disabled("Undo")
  first.click("Undo")
  wait(1s)
  expect heading(second) == "Fog"
  open_and_rename(first, "Fog", "Haar")
  while_full(second, () => open_and_write(second, "Haar", "Thick."))
  open_and_rename(first, "Haar", "Fret")
  open_and_write(second, "Fret", "Thicker.")
  check_everywhere(first, second, tab => {
    expect ["Fret", "Log"].map(title => text_of(tab, title)) == ["Thicker.", "In [Fret]."]
  })
}

test "a waiting note has its own names back if another tab undoes merging it away" {
  (title, writes_again) = each(("Fog", false), ("Fog", true), ("Mist", false))
  (first, second) = open_twice([("Fog|Haar", ""), ("Reef", ""), ("Other", "")])
  while_full(second, () => {
    open_and_write(second, "Fog", "Thick.")
    if title != "Fog" { open_and_rename(second, "Fog", title) }
  })

  open_and_merge(first, "Fog", "Reef")
  if writes_again {
    while_full(second, () => open_and_write(second, "Other", "a"))
  }

  first.click("Undo")
  wait(1s)
  open_and_write(second, "Other", "b")
  expect all_names(first) == ["{title}|Haar", "Other", "Reef"] and text_of(first, title) == "Thick."
}

test "a number that a waiting note got in a clash isn't taken for a rename" {
  (first, second) = open_twice([("Fog", ""), ("Fog", ""), ("Other", "")])
  while_full(second, () => open_and_write(second, "Fog (2)", "Thick."))
  open_and_rename(first, "Fog (2)", "Mist")
  open_and_write(second, "Other", "a")
  expect listed_titles(first) == ["Fog", "Mist", "Other"] and text_of(first, "Mist") == "Thick."
}

test "of two new notes with one title, the one that had to wait gets the number" {
  (first, second) = open_twice([("Log", "On the [Reef].")])
  while_full(second, () => {
    begin_note(second, "Reef")
    second.type("Text", "Second.")
  })

  begin_note(first, "Reef")
  first.type("Text", "First.")
  wait(1s)
  open_and_write(second, "Log", "On the [Reef]. Calm.")
  check_everywhere(first, second, tab => {
    expect listed_titles(tab) == ["Log", "Reef", "Reef (2)"]
    expect text_of(tab, "Log") == "On the [Reef]. Calm."
    expect text_of(tab, "Reef") == "First." and tab.texts(css(".backlinks h3")) == ["Log"]
    expect text_of(tab, "Reef (2)") == "Second." and tab.texts(css(".backlinks h3")) == []
  })
}

test "a delete while storage is full lasts, and leaves another tab's rename whole" {
  (first, second) =
    open_twice([("Fog", "Thick."), ("Bell", ""), ("Log", "[Fog] and [Bell]."), ("Other", "")])
  while_full(second, () => delete(second))
  open_and_rename(first, "Bell", "Gong")
  open_and_write(second, "Other", "a")

  // The record goes even while storage is full, but the first tab isn't told, and still lists Fog.
  reload(first)
  check_everywhere(first, second, tab => {
    expect listed_titles(tab) == ["Gong", "Log", "Other"]
    expect ["Log", "Other"].map(title => text_of(tab, title)) == ["[Fog] and [Gong].", "a"]
  })
}

test "a save that comes straight after another tab's rename leaves it whole" {
  is_waiting = each(false, true)
  (first, second) = open_twice([("Fog", "- [ ] Look\n- [ ] Row"), ("Log", "In [Fog].")])
  if is_waiting { while_full(second, () => second.click(box(1))) }
  rename(first, "Mist")
  second.click(box(2))
  wait(1s)
  check_everywhere(first, second, tab => {
    expect text_of(tab, "Log") == "In [Mist]."
    open_note(tab, "Mist")
    expect shown_ticks(tab) == [is_waiting, true]
  })
}

// The ways to change Fog that leave its names alone, and its text after each.
table Change | text: Str {
  tick       | "- [x] Log the [Bell]"
  write      | "Thick."
  link       | "- [ ] [Log] the [Bell]"
  dismiss    | "- [ ] Log the [Bell]"
  undo       | "- [ ] Log the [Bell]"
  relink     | "- [ ] Log the [BELL]"
}

fn make_change(tab: BrowserTab, change: Change) {
  match change {
    :tick => tab.click(box(1))
    :write => open_and_write(tab, "Fog", change.text)
    :link => tab.click("Link Log in Fog")
    :dismiss => tab.click("Dismiss Log in Fog")
    :undo => {
      open_and_rename(tab, "Fog", "Haze")
      tab.click("Undo")
    }
    :relink => open_and_rename(tab, "Bell", "BELL")
  }
}

// The ways to change who has Fog's names. `holder` is the note that has Fog's text in the end, and
// `names` are those of every note but Bell and Log.
table Naming | holder: Str | names: Str {
  rename     | "Mist"      | "Mist|Haar, Reef"
  promote    | "Haar"      | "Haar, Reef"
  add        | "Fog"       | "Fog|Fret|Haar, Reef"
  remove     | "Fog"       | "Fog, Reef"
  hand_on    | "Mist"      | "Fog, Mist|Haar"
  merge_in   | "Fog"       | "Fog|Haar|Reef"
  merge_away | "Fog (2)"   | "Fog (2), Reef|Fog|Haar"
  supplant   | "Fog (2)"   | "Fog, Fog (2)|Haar"
  discard    | "Mist"      | "Mist|Haar, Reef"
}

fn change_names(tab: BrowserTab, naming: Naming) {
  match naming {
    :rename => open_and_rename(tab, "Fog", "Mist")
    :promote => open_and_rename(tab, "Fog", "Haar")
    :add => add_name(tab, "Fret")
    :remove => remove_name(tab, "Haar")
    :hand_on => {
      open_and_rename(tab, "Fog", "Mist")
      open_and_rename(tab, "Reef", "Fog")
    }
    :merge_in => open_and_merge(tab, "Reef", "Fog")
    :merge_away => open_and_merge(tab, "Fog", "Reef")
    :supplant => {
      delete(tab)
      wait(1s)
      open_and_rename(tab, "Reef", "Fog")
    }
    :discard => {
      open_and_rename(tab, "Fog", "Mist")
      delete(tab)
    }
  }
}

test "whatever is saved late, its text arrives, and each name stays where another tab put it" {
  set_time_limit(5m)
  change = Change.all[each(0..Change.all.size)]
  naming = Naming.all[each(0..Naming.all.size)]
  (first, second) =
    open_twice([("Fog|Haar", "- [ ] Log the [Bell]"), ("Reef", ""), ("Bell", ""), ("Log", "")])
  for tab in [first, second] { tab.set_frame_rate(4) }

  while_full(second, () => make_change(second, change))
  change_names(first, naming)
  wait(1s)
  open_and_write(second, "Log", "a")
  expect all_names(first).filter(names => names is not "Bell" | "BELL" | "Log").join(", ")
    == naming.names
  expect text_of(first, naming.holder) == change.text
}

import test_tabs { BrowserTab, css, role, wait }
import ../helpers {
  box, empty_notebook, export_file, import_file, merge, open_another_tab, open_note, open_with,
  preview_rename, reload, rename, shown_ticks, text_of,
}

with test_tabs

const jobs = "- [ ] Oil the lamp\n- [ ] Oil the lamp\n- [X] Wind the clock"

test "a task has a box that isn't a link, and the rest of its line is as usual" {
  tab = open_with([
    ("Chapter 3", "To do:\n- [x] Ask [Tam]\n- [ ] Cut the fog scene"),
    ("Tam", ""),
    ("Fog", ""),
  ])
  expect shown_ticks(tab) == [true, false] and tab.texts(css(".prose .done")) == ["Ask Tam"]
  expect tab.is_checked(role(:checkbox, "Ask Tam"))
  expect not tab.is_checked(role(:checkbox, "Cut the fog scene"))
  expect tab.texts(css(".citations h3")) == ["Tam"]
  open_note(tab, "Tam")
  expect tab.texts(css(".backlinks .quote")) == ["☑ Ask Tam"]
  tab.click("Loose ends")
  expect tab.is_visible("Every link leads to a note.")
  expect tab.texts(css(".missing .quote")) == ["☐ Cut the fog scene"]
  open_note(tab, "Chapter 3")
  tab.click(css(".prose [role=button]"))
  expect text_of(tab, "Chapter 3") == "To do:\n- [x] Ask [Tam]\n- [ ] Cut the [fog] scene"
}

test "a click ticks or unticks just that box, and is one saved Undo step" {
  tab = open_with([("Jobs", jobs)])
  tab.click(box(2))
  tab.click(box(3))
  expect shown_ticks(tab) == [false, true, false] and tab.is_focused(box(3))
  expect text_of(tab, "Jobs") == "- [ ] Oil the lamp\n- [x] Oil the lamp\n- [ ] Wind the clock"
  tab.click("Undo")
  expect tab.is_visible("Undid unticking a task in “Jobs”.")
    and shown_ticks(tab) == [false, true, true]
  reload(tab)
  expect shown_ticks(tab) == [false, true, true]
  expect text_of(tab, "Jobs") == "- [ ] Oil the lamp\n- [x] Oil the lamp\n- [X] Wind the clock"
}

test "Space ticks and unticks a box, which keeps the focus, and the keys still work there" {
  tab = open_with([("Jobs", jobs)])
  edited = tab.texts(css(".sheet header p"))
  tab.focus(box(1))
  tab.press("space")
  expect shown_ticks(tab) == [true, false, true] and tab.is_focused(box(1))
  expect tab.texts(css(".sheet header p")) != edited
  tab.press("space")
  expect shown_ticks(tab) == [false, false, true] and tab.is_focused(box(1))
  tab.press("control+z")
  expect shown_ticks(tab) == [true, false, true]
  tab.press("control+z")
  expect shown_ticks(tab) == [false, false, true] and tab.texts(css(".sheet header p")) == edited
  expect text_of(tab, "Jobs") == jobs
}

test "only a line that begins with a bullet and a box is a task" {
  others = "-[ ] b\n- [ ]c\n- [  ] d\nThen - [ ] e\n1. [ ] f"
  tab = open_with([("Forms", "  * [x] a\n- [ ]\n{others}\n- [Tam] rows"), ("Tam", "")])
  expect shown_ticks(tab) == [true, false] and tab.is_visible(role(:checkbox, "Empty task"))
  expect tab.bounding_box(box(1)).x > tab.bounding_box(box(2)).x + 5.0
  expect tab.texts(css(".prose"))[0].words().list() == "a {others} - Tam rows".words().list()
  open_note(tab, "Tam")
  expect tab.texts(css(".backlinks .quote")) == ["- Tam rows"]
}

test "boxes last through a rename, a merge, an export and an import" {
  tab = open_with([("Tam", ""), ("Jobs", "- [x] Ask [Tam]"), ("More", "- [ ] Pay [tam]")])
  preview_rename(tab, "Tom")
  expect tab.is_visible("2 links will be updated. No other text changes.")
  tab.press("enter")
  open_note(tab, "More")
  merge(tab, "Jobs")
  merged = "- [x] Ask [Tom]\n\n- [ ] Pay [Tom]"
  expect text_of(tab, "Jobs") == merged and shown_ticks(tab) == [true, false]
  exported = export_file(tab)
  empty_notebook(tab)
  import_file(tab, "notes.md", exported)
  expect text_of(tab, "Jobs") == merged and shown_ticks(tab) == [true, false]
  open_note(tab, "Tom")
  expect tab.texts(css(".backlinks .quote")) == ["☑ Ask Tom", "☐ Pay Tom"]
}

test "a box adds nothing to the lists or the map" {
  tab = open_with([("Done", "- [x] Sweep")])
  tab.click("Loose ends")
  expect tab.texts(css(".count")) == ["0", "0", "1"]
  expect tab.texts(css(".alone :is(h3, p)")) == ["Done", "☑ Sweep"]
  tab.click("Map")
  expect tab.count(css(".node")) == 1
}

test "a link in a list still has its backlink once its note is called x" {
  tab = open_with([("Tam", ""), ("Crew", "- [Tam] rows\n- [x] Sweep")])
  rename(tab, "x")
  reload(tab)
  expect tab.texts(css(".backlinks .quote")) == ["- x rows"]
  expect text_of(tab, "Crew") == "- [[x]] rows\n- [x] Sweep" and shown_ticks(tab) == [true]
}

test "two tabs that tick and write in one list keep each other's work" {
  first = open_with([("Jobs", "- [ ] Oil\n- [ ] Wind")])
  second = open_another_tab()
  first.click("Oil")
  wait(1s)
  second.click("Edit")
  second.type("Text", "- [ ] Trim\n{second.value("Text")}")
  second.click("Done")
  wait(1s)
  first.click("Wind")
  wait(1s)
  expect shown_ticks(first) == [false, true, true] and shown_ticks(second) == [false, true, true]
}

// "Dan saw Ruth" and "Ali saw Layla".
const hebrew = "דן ראה את רות"
const arabic = "علي رأى ليلى"

test "a marked name keeps its place in a right-to-left line, and still does once it's linked" {
  (line, name, is_first) = each((hebrew, "דן", true), (hebrew, "רות", false), (arabic, "علي", true))
  key = each("", "enter", "space")
  tab = open_with([("Log", line), (name, "")])
  tab.set_reduced_motion(true)
  marked = tab.bounding_box(role(:button, name))
  indent = marked.x - tab.bounding_box(css(".prose")).x
  expect if is_first { indent > 40.0 } else { indent < 1.0 }
  if key.is_empty() {
    tab.click(role(:button, name))
  } else {
    tab.press_in(role(:button, name), key)
  }

  expect (tab.bounding_box(css(".prose a")).x - marked.x).abs() < 1.0
  expect text_of(tab, "Log") == line.replace(name, "[{name}]")
}

table Word | text: Str  | is_right_to_left: Bool | is_name: Bool {
  dan      | "דן"       | true                   | true
  ali      | "علي بابا" | true                   | true
  saw      | "ראה"      | true                   | false
  fog      | "fog"      | false                  | true
  met      | "met"      | false                  | false
}

// The positions of a line's names, from left to right. Each right-to-left run is turned round.
fn names_from_left(line: [Word]) -> List<Int> {
  var order = List<Int>(), run_start = 0
  for at, word in line {
    if word.is_right_to_left { order.insert(run_start, at) } else { order.push(at) }
    if not word.is_right_to_left { run_start = order.size }
  }

  order.filter(at => line[at].is_name)
}

// Where each match begins, after checking that they're drawn in the order that the lines are read.
fn left_edges(tab: BrowserTab, selector: Str, lines: [List<Word>]) -> List<F64> {
  edges = tab.bounding_boxes(css(selector)).map(it => it.x)
  var next = 0
  for line in lines {
    var drawn = List<(F64, Int)>()
    for at, word in line {
      if not word.is_name { continue }
      drawn.push((edges[next], at))
      next += 1
    }

    expect (line, drawn.sorted_by(it => it.0).map(it => it.1)) == (line, names_from_left(line))
  }

  expect next == edges.size
  edges
}

test "every mix of directions is read in order, whether its names are marked, linked or quoted" {
  first = Word.all[each(0..Word.all.size)]
  opening = each("", "- [ ] ")
  lines: List<List<Word>> =
    Word.all.flat_map(second => Word.all.map(third => [first, second, third].list()))
  marked = lines.map(line => opening + line.map(word => word.text).join(" ")).join("\n")
  names = Word.all.filter(word => word.is_name).map(word => "{word.text}")
  var linked = marked
  for name in names { linked = linked.replace(name, "[{name}]") }

  tab = open_with([("Marked", marked), ("Linked", linked)] + names.map(name => (name, "")))
  tab.set_reduced_motion(true)
  edges = left_edges(tab, ".prose [data-tip]", lines)
  _ = left_edges(tab, ".outgoing .suggested mark", lines)
  open_note(tab, "Linked")
  for index, edge in left_edges(tab, ".prose a", lines) { expect (edge - edges[index]).abs() < 1.0 }
}

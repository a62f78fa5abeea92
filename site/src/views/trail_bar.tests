import test_tabs { BoundingBox, BrowserTab, css, role, wait }
import ../helpers { follow, heading, merge, open_notebook, open_with, reload, rename, trail }

with test_tabs

test "each click extends the trail, and a step can be retraced" {
  tab = open_notebook()
  follow(tab, "Tower")
  follow(tab, "Haar")
  expect trail(tab) == ["Fog", "Tower", "Haar"]
  tab.click(css(".trail a", text: "Fog"))
  expect heading(tab) == "Fog" and tab.texts(css(".trail .ahead")) == ["Tower", "Haar"]
  tab.click(css(".backlinks a", text: "Fog bell"))
  expect trail(tab) == ["Fog", "Fog bell"]
}

test "Back and Forward move along the trail, even where a note is on it twice" {
  tab = open_notebook()
  follow(tab, "Tower")
  follow(tab, "Fog")
  tab.back()
  tab.back()
  expect tab.texts(css(".trail .ahead")) == ["Tower", "Fog"]
  tab.forward()
  expect heading(tab) == "Tower"
  tab.forward()
  expect trail(tab) == ["Fog", "Tower", "Fog"] and tab.count(css(".trail .ahead")) == 0
}

test "the trail outlasts a reload, and can be cleared" {
  tab = open_notebook()
  follow(tab, "Tower")
  reload(tab)
  expect trail(tab) == ["Fog", "Tower"]
  tab.click("Clear trail")
  expect trail(tab) == ["Tower"] and heading(tab) == "Tower"
}

test "going the same way again keeps the steps ahead, even through a note that was merged" {
  tab = open_notebook()
  follow(tab, "Tower")
  merge(tab, "Words")
  follow(tab, "Haar")
  tab.click(css(".trail a", text: "Fog"))
  follow(tab, "Words")
  expect trail(tab) == ["Fog", "Words", "Haar"] and heading(tab) == "Words"
}

// Opens 30 notes that each link to the next, and follows that many links from the first.
fn walk(name: Str, width: Int, height: Int, links: Int) -> BrowserTab {
  tab = open_with(List.filled_by(30, day => ("{name} {day}", "On to [{name} {day + 1}].")))
  tab.set_reduced_motion(true)
  tab.set_frame_rate(10)
  tab.resize(width, height)
  for day in 1..=links { follow(tab, "{name} {day}") }

  tab
}

fn is_inside(inner: BoundingBox, outer: BoundingBox) -> Bool {
  outer.x <= inner.x + 1.0
    and outer.y <= inner.y + 1.0
    and inner.x + inner.width <= outer.x + outer.width + 1.0
    and inner.y + inner.height <= outer.y + outer.height + 1.0
}

fn check_in_sight(tab: BrowserTab, title: Str, width: Int, height: Int) {
  wait(1s)
  window = BoundingBox { x: 0.0, y: 0.0, width: F64(width), height: F64(height) }
  present = css(".trail [aria-current]")
  expect tab.texts(present) == [title] and heading(tab) == title
  expect Set.of(tab.bounding_boxes(css(".trail a")).map(step => step.y.to_fixed(0))).size <= 2
  expect tab.bounding_box(css(".trail")).height < 3.0 * tab.bounding_box(present).height
  expect is_inside(tab.bounding_box(present), tab.bounding_box(css(".trail ol")))
  for target in [present, css(".trail > :last-child"), css("h1"), css(".prose")] {
    expect is_inside(tab.bounding_box(target), window)
  }

  expect not tab.overflows_horizontally(css("html"))
}

test "a long trail leaves the note in sight, and each end can be reached" {
  set_time_limit(2m)
  (width, height) = each((390, 800), (1400, 900))
  tab = walk("Harbour day", width, height, 28)
  check_in_sight(tab, "Harbour day 28", width, height)
  for title in ["Harbour day 0", "Harbour day 28"] {
    tab.click(css(".trail a", text: title))
    check_in_sight(tab, title, width, height)
  }

  tab.click("Clear trail")
  expect trail(tab) == ["Harbour day 28"]
}

test "at any width, the present step stays in sight however it's reached, and whatever it's called" {
  set_time_limit(3m)
  name = each("Day", "The long night that the harbour froze, part")
  width = each(320, 700, 1400)
  tab = walk(name, width, 900, 14)
  check_in_sight(tab, "{name} 14", width, 900)
  for key in [",", ",", ",", "."] { tab.press(key) }

  check_in_sight(tab, "{name} 12", width, 900)
  tab.focus(css(".trail a", text: "{name} 12"))
  for _ in 0..11 { tab.press("shift+tab") }

  tab.press("enter")
  check_in_sight(tab, "{name} 1", width, 900)
  tab.back()
  check_in_sight(tab, "{name} 12", width, 900)
  tab.reload()
  check_in_sight(tab, "{name} 12", width, 900)
  for screen in ["Loose ends", "Desk"] { tab.click(role(:link, screen)) }

  check_in_sight(tab, "{name} 12", width, 900)
  rename(tab, "The morning after the great storm")
  for turned in [width, 390, 1000, 320] {
    tab.resize(turned, 900)
    check_in_sight(tab, "The morning after the great storm", turned, 900)
  }

  tab.click("Clear trail")
  check_in_sight(tab, "The morning after the great storm", 320, 900)
}

test "the row can be scrolled to its first step, and the step beyond the present one shows" {
  tab = walk("Harbour day", 700, 900, 8)
  row = tab.bounding_box(css(".trail ol"))
  first = css(".trail a", text: "Harbour day 0")
  expect not tab.bounding_box(first).overlaps(row)
  tab.scroll_by(css(".trail ol"), -5000.0, 0.0)
  wait(1s)
  expect is_inside(tab.bounding_box(first), row)
  tab.click(first)
  for day in 1..=8 {
    wait(1s)
    expect tab.bounding_box(css(".trail a", text: "Harbour day {day}")).overlaps(row)
    tab.press(".")
  }
}

test "keeping the present step in the row doesn't lose her place in a long note" {
  tab = open_with([("Log", "Calm.\n".repeat(200))])
  tab.set_reduced_motion(true)
  rename(tab, "Diary")
  tab.focus("Edit")
  tab.resize(700, 900)
  wait(1s)
  expect heading(tab) == "Diary" and tab.bounding_box(css(".trail")).y < -3000.0
}

import test_tabs { BoundingBox, BrowserTab, css }
import ../helpers { open_notebook, open_with }

with test_tabs

fn middle(box: BoundingBox) -> F64 { box.y + box.height / 2.0 }

// Whether the card has just one thread showing, which runs between these two heights.
fn is_tied(tab: BrowserTab, card: Str, left: F64, right: F64) -> Bool {
  slope = if left < right { "falling" } else { "rising" }
  thread = tab.bounding_box(css("{card} .{slope}"))
  tab.bounding_boxes(css("{card} .thread")).count(box => box.height > 0.0) == 1
    and (thread.y - min(left, right)).abs() < 2.0
    and (thread.y + thread.height - max(left, right)).abs() < 2.0
}

test "threads run from a backlink to the title, and from a link to its card" {
  tab = open_notebook()
  tab.set_reduced_motion(true)
  tab.resize(1400, 900)
  (citing, cited) = (".backlinks .tied:last-child", ".citations .tied:last-child")
  title = tab.bounding_box(css("h1"))
  link = tab.bounding_box(css(".prose a", text: "Tower"))
  expect is_tied(tab, citing, middle(tab.bounding_box(css(citing))), middle(title))
  expect is_tied(tab, cited, middle(link), middle(tab.bounding_box(css(cited))))
}

test "of many backlinks, only the first eight and the one that's pointed at have a thread" {
  tab = open_with([("Ada Rae", "")] + List.filled_by(30, day => ("Day {day}", "[Ada Rae] woke.")))
  tab.set_reduced_motion(true)
  tab.resize(1400, 900)
  threads = css(".backlinks .thread")
  expect tab.count(css(".backlinks .slip")) == 30
  expect tab.bounding_boxes(threads).count(box => box.height > 0.0) == 8
  tab.hover(css(".backlinks a", text: "Day 29"))
  expect tab.bounding_boxes(threads).count(box => box.height > 0.0) == 9
}

test "pointing at a card lights each link to it, and pointing at a link lights its card" {
  tab = open_notebook()
  tab.hover(css(".citations a", text: "Reef"))
  expect tab.texts(css(".prose .lit")) == ["Reef", "reef"]
  tab.hover(css(".prose a", text: "Tower"))
  expect tab.texts(css(".lit h3")) == ["Tower"]
}

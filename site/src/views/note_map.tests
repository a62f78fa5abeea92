import test_tabs { BrowserTab, css }
import ../helpers { heading, open_notebook }

with test_tabs

fn title_at(tab: BrowserTab, x: Str, y: Str) -> Text {
  tab.texts(css(".node:has([cx='{x}'][cy='{y}'])")).join("")
}

// Each line of the drawing, by the dots at its ends.
fn lines(tab: BrowserTab) -> List<Text> {
  List.filled_by(tab.count(css(".edge, .route")), index => {
    path = tab.attribute(css(":is(.edge, .route):nth-of-type({index + 1})"), "d") else ""
    parts = path.words().list()
    "{title_at(tab, parts[1], parts[2])} to {title_at(tab, parts[6], parts[7])}"
  })
}

test "the map joins each linked pair once, and draws the trail over them" {
  tab = open_notebook()
  tab.click(css(".suggested a", text: "Haar"))
  tab.click("Map")
  expect tab.is_visible("5 notes and 3 connections. Your trail is in red.")
  expect lines(tab) == ["Fog to Tower", "Fog bell to Fog", "Tower to Haar", "Fog to Haar"]
  expect tab.count(css(".edge")) == 3 and tab.texts(css(".here")) == ["Haar"]
  expect tab.bounding_box(css(".here circle")).width > 0.0
  tab.click(css("text", text: "Words"))
  expect heading(tab) == "Words"
}

test "the map leaves out the steps that have been retraced" {
  tab = open_notebook()
  tab.click(css(".citations a", text: "Tower"))
  tab.back()
  tab.click("Map")
  expect tab.count(css(".route")) == 0 and tab.texts(css(".visited")) == ["Fog"]
}

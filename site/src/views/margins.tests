import test_tabs { BrowserTab, css, wait }
import ../helpers { delete, open_note, open_with, rename, trail }

with test_tabs

fn open_fog(days: Int, text: Str) -> BrowserTab {
  open_with([("Fog", "")] + List.filled_by(days, day => ("Day {day}", "{text}")))
}

fn top_of_margin(tab: BrowserTab) -> List<Text> { tab.texts(css(".incoming > button:first-child")) }

test "mentions under more than eight backlink cards are counted at the top of the margin" {
  tab = open_fog(9, "[Fog] came. The fog went.")
  expect top_of_margin(tab) == ["9 mentions without a link"]
  open_note(tab, "Day 0")
  delete(tab)
  open_note(tab, "Fog")
  expect top_of_margin(tab) == [] and tab.texts(css(".incoming .count")) == ["8", "8"]
}

test "it's the cards that count, and not their links, and there has to be a mention" {
  (days, text) = each((8, "[Fog] on [Fog]. The fog went."), (9, "[Fog] came."))
  expect top_of_margin(open_fog(days, text)) == []
}

test "a click on the count brings the mentions into view, and leaves the trail as it was" {
  tab = open_fog(9, "[Fog] came. The fog went.")
  tab.set_reduced_motion(true)
  tab.resize(each(1400, 390), 700)
  (heading, address) = (css(".incoming .suggested h2"), tab.address())
  expect tab.bounding_box(heading).y > 700.0
  tab.click("9 mentions without a link")
  wait(1s)
  bar = tab.bounding_box(css(".top"))
  expect max(0.0, bar.y + bar.height) <= tab.bounding_box(heading).y < 200.0
  expect tab.is_focused(css(".incoming .suggested"))
  expect trail(tab) == ["Fog"] and tab.address() == address
}

fn quotes(tab: BrowserTab) -> List<Text> { tab.texts(css(".incoming .quote")) }

test "a backlink after “e.g.” has its whole sentence, whatever its title begins with" {
  log = "It was cold. Bad weather, e.g. [fog], stops the boat. We wait."
  tab = open_with([("Fog", ""), ("Log", log), ("Pause", "He paused... [mist] came.")])
  expect quotes(tab) == ["Bad weather, e.g. fog, stops the boat."]
  rename(tab, "Mist")
  expect quotes(tab) == ["Bad weather, e.g. Mist, stops the boat.", "He paused... mist came."]
}

test "a name after “p.m.” has its whole sentence, with or without brackets" {
  name = each("[Ada]", "Ada")
  log = "It was cold. At 5 p.m. {name} lit the lamp. She slept."
  tab = open_with([("Ada", ""), ("Log", log), ("Night", "It was cold. {name} came.")])
  expect quotes(tab) == ["At 5 p.m. Ada lit the lamp.", "Ada came."]
}

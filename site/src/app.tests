import test_tabs { css, open_tab, role, wait }
import ./helpers { follow, heading, open_notebook }

with test_tabs

test "a first visit opens the sample notebook" {
  tab = open_tab("/")
  wait(1s)
  expect heading(tab) == "Ada Rae"
  expect tab.texts(css(".backlinks h2")) == ["Backlinks 5"]
}

test "a note lies between the sentences that cite it and the notes that it cites" {
  tab = open_notebook()
  expect tab.texts(css(".prose"))
    == ["It hides the Reef and the Tower. Ring the fog bell, or the reef wins."]
  expect tab.texts(css(".backlinks :is(h2, h3, p)")) == [
    "Backlinks 3",
    "Fog bell",
    "It's rung in fog, and only in Fog.",
    "It's rung in fog, and only in Fog.",
    "Tower",
    "From the top, Fog looks solid.",
  ]
  expect tab.texts(css(".backlinks mark")) == ["fog", "Fog", "Fog"]
  expect tab.texts(css(".citations :is(h2, h3, p)"))
    == ["Links to 2", "Reef", "Not written yet.", "Tower", "It has 112 steps."]
}

test "a link leads to a page that links back, even if that note isn't written" {
  tab = open_notebook()
  follow(tab, "Tower")
  expect heading(tab) == "Tower"
  tab.click(css(".backlinks a", text: "Fog"))
  tab.click(css(".citations a", text: "Reef"))
  expect tab.texts(css(".backlinks p"))
    == ["It hides the Reef and the Tower.", "Ring the fog bell, or the reef wins."]
}

test "the table counts each note's backlinks and the notes that it cites" {
  tab = open_notebook()
  tab.click("All notes")
  expect tab.texts(css("td a")) == ["Fog", "Fog bell", "Haar", "Tower", "Words"]
  expect tab.texts(css("td:nth-child(3)")) == ["3", "0", "1", "1", "0"]
  expect tab.texts(css("td:nth-child(4)")) == ["2", "1", "0", "2", "0"]
  tab.click(role(:link, "Haar"))
  expect heading(tab) == "Haar"
}

test "loose ends lists what's unlinked, unwritten and unconnected" {
  tab = open_notebook()
  tab.click("Loose ends")
  expect tab.texts(css(".count")) == ["4", "1", "1"]
  expect tab.texts(css(".missing :is(h3, mark)"))
    == ["Fog", "fog bell", "Fog bell", "tower", "Haar", "fog", "Haar", "fog bell"]
  expect tab.texts(css(".wanted h3")) == ["Reef"] and tab.texts(css(".alone h3")) == ["Words"]
  tab.click("Link Fog in Haar")
  tab.click("Link Fog bell in Haar")
  expect tab.texts(css(".missing h3")) == ["Fog", "Fog bell"]
  tab.click("Desk")
  expect heading(tab) == "Fog" and tab.texts(css(".backlinks h2")) == ["Backlinks 4"]
}

import test_tabs { css, open_tab, wait }
import ./helpers { follow, heading, open_notebook }

with test_tabs

test "a first visit opens the sample notebook" {
  tab = open_tab("/")
  wait(1s)
  expect heading(tab) == "Ada Rae"
  expect tab.texts(css(".backlinks h2")) == ["Backlinks 5"]
}

test "a note lies between the sentences that cite it and the notes that it cites" {
  tab = open_notebook()
  expect tab.texts(css(".prose"))
    == ["It hides the Reef and the Tower. Ring the fog bell, or the reef wins."]
  expect tab.texts(css(".backlinks :is(h2, h3, p)")) == [
    "Backlinks 3",
    "Fog bell",
    "It's rung in fog, and only in Fog.",
    "It's rung in fog, and only in Fog.",
    "Tower",
    "From the top, Fog looks solid.",
  ]
  expect tab.texts(css(".backlinks mark")) == ["fog", "Fog", "Fog"]
  expect tab.texts(css(".citations :is(h2, h3, p)"))
    == ["Links to 2", "Reef", "Not written yet.", "Tower", "It has 112 steps."]
}

test "a link leads to a page that links back, even if that note isn't written" {
  tab = open_notebook()
  follow(tab, "Tower")
  expect heading(tab) == "Tower"
  tab.click(css(".backlinks a", text: "Fog"))
  tab.click(css(".citations a", text: "Reef"))
  expect tab.texts(css(".backlinks p"))
    == ["It hides the Reef and the Tower.", "Ring the fog bell, or the reef wins."]
}

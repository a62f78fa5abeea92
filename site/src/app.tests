import test_tabs { css, open_tab, role, wait }
import ./helpers {
  begin_note, follow, heading, import_file, listed_titles, open_notebook, open_with, other_names,
  rename, start_writing, text_of, trail,
}

with test_tabs

test "a first visit opens the sample notebook" {
  tab = open_tab("/")
  wait(1s)
  expect heading(tab) == "Ada Rae" and other_names(tab) == ["Ada", "Miss Rae"]
  expect tab.texts(css(".backlinks h2")) == ["Backlinks 5"]
  expect tab.texts(css(".incoming .suggested mark")) == ["Ada Rae", "Miss Rae"]
}

test "the README's example runs as shown" {
  tab = open_tab("/")
  wait(1s)
  tab.click("Start your own notebook")
  tab.click("Delete all notes")
  for (title, text) in [
    ("Fog", "It rolls in at dusk."),
    ("Log", "We rowed out in [Fog]. By noon the fog had lifted."),
  ] {
    begin_note(tab, title)
    tab.type("Text", text)
    tab.click("Done")
  }

  expect tab.texts(css(".prose [role=button]")) == ["fog"]
  follow(tab, "Fog")
  expect heading(tab) == "Fog"
  expect tab.texts(css(".incoming :is(h2, h3, p)")) == [
    "Backlinks 1",
    "Log",
    "We rowed out in Fog.",
    "Mentioned without a link 1",
    "Log",
    "By noon the fog had lifted.",
  ]
  tab.click("Link Fog in Log")
  expect tab.texts(css(".incoming h2")) == ["Backlinks 2"]
  rename(tab, "Mist")
  expect text_of(tab, "Log") == "We rowed out in [Mist]. By noon the [Mist] had lifted."
}

test "a note lies between the sentences that cite it and the notes that it cites" {
  tab = open_notebook()
  expect tab.texts(css(".prose"))
    == ["It hides the Reef and the Tower. Ring the fog bell, or the reef wins."]
  expect tab.texts(css(".backlinks :is(h2, h3, p)")) == [
    "Backlinks 3",
    "Fog bell",
    "It's rung in fog, and only in Fog.",
    "It's rung in fog, and only in Fog.",
    "Tower",
    "From the top, Fog looks solid.",
  ]
  expect tab.texts(css(".backlinks mark")) == ["fog", "Fog", "Fog"]
  expect tab.texts(css(".citations :is(h2, h3, p)"))
    == ["Links to 2", "Reef", "Not written yet.", "Tower", "It has 112 steps."]
}

test "a link leads to a page that links back, even if that note isn't written" {
  tab = open_notebook()
  follow(tab, "Tower")
  expect heading(tab) == "Tower"
  tab.click(css(".backlinks a", text: "Fog"))
  tab.click(css(".citations a", text: "Reef"))
  expect tab.texts(css(".backlinks p"))
    == ["It hides the Reef and the Tower.", "Ring the fog bell, or the reef wins."]
}

test "a link by another name reads as it was typed, and every screen shows its note once" {
  tab = open_with([
    ("Log", "[ada] woke. [Ada Rae] rose. [Tam] slept."),
    ("Ada Rae|Ada", ""),
    ("Tam Rae|Tam", ""),
  ])
  expect tab.texts(css(".prose a")) == ["ada", "Ada Rae", "Tam"]
  expect tab.texts(css(".citations :is(h2, h3)")) == ["Links to 2", "Ada Rae", "Tam Rae"]
  follow(tab, "Tam")
  tab.back()
  tab.click(css(".prose a:first-of-type"))
  expect heading(tab) == "Ada Rae" and trail(tab) == ["Log", "Ada Rae"]
  expect tab.texts(css(".backlinks :is(h2, h3, mark)")) == ["Backlinks 2", "Log", "ada", "Ada Rae"]
  tab.click("Delete")
  expect tab.screen().contains("It has 2 links to it.")
  tab.click("Cancel")
  tab.click("Map")
  expect tab.count(css(".node")) == 3 and tab.count(css(".edge")) == 2
}

test "the table counts each note's backlinks and the notes that it cites" {
  tab = open_notebook()
  expect listed_titles(tab) == ["Fog", "Fog bell", "Haar", "Tower", "Words"]
  expect tab.texts(css("td:nth-child(3)")) == ["3", "0", "1", "1", "0"]
  expect tab.texts(css("td:nth-child(4)")) == ["2", "1", "0", "2", "0"]
  tab.click(role(:link, "Haar"))
  expect heading(tab) == "Haar"
}

test "the table has each note's first sentence, and its filter reads that but not other names" {
  tab = open_with([
    ("Fog|Haar", "Thick. By the [Bell]."),
    ("Bell", "Rung in [haar]."),
    ("Log", "Calm. Then [Fog]."),
  ])
  expect listed_titles(tab) == ["Bell", "Fog", "Log"]
  expect tab.texts(css("td:nth-child(2)")) == ["Rung in haar.", "Thick.", "Calm."]
  expect tab.texts(css("td:nth-child(3)")) == ["1", "2", "0"]
  tab.type("Filter these rows", "haar")
  wait(1s)
  expect tab.texts(css("td a")) == ["Bell"]
}

test "loose ends lists what's unlinked, unwritten and unconnected" {
  tab = open_notebook()
  tab.click("Loose ends")
  expect tab.texts(css(".count")) == ["4", "1", "1"]
  expect tab.texts(css(".missing :is(h3, mark)"))
    == ["Fog", "fog bell", "Fog bell", "tower", "Haar", "fog", "Haar", "fog bell"]
  expect tab.texts(css(".wanted h3")) == ["Reef"] and tab.texts(css(".alone h3")) == ["Words"]
  tab.click("Link Fog in Haar")
  tab.click("Link Fog bell in Haar")
  expect tab.texts(css(".missing h3")) == ["Fog", "Fog bell"]
  tab.click("Desk")
  expect heading(tab) == "Fog" and tab.texts(css(".backlinks h2")) == ["Backlinks 4"]
}

test "loose ends counts every mention, and shows 40 at a time" {
  days = List.filled_by(45, index => "Day {index + 1}")
  tab = open_with([("Fog", "")] + days.map(day => (day, "The fog lay.")))
  tab.click("Loose ends")
  expect tab.texts(css(".missing h2")) == ["Mentioned without a link 45"]
  expect tab.texts(css(".missing h3")) == days[..40]
  tab.click("Show more")
  expect tab.texts(css(".missing h3")) == days and not tab.is_visible("Show more")
}

// Each note links to the next and to a distant one. Every tenth links to Fog, and every twentieth
// mentions it.
fn many_notes(count: Int) -> Text {
  filler = "The keeper’s daughter wound the clockwork, and trimmed the wick again before dawn. "
  List
    .filled_by(count, n => {
      ending = if n % 10 == 0 { "More [fog]." } else if n % 20 == 1 { "More fog." } else { "" }
      "# Day {n}\n{filler.repeat(5)}See [Day {(n + 1) % count}] and [Day {n * 7 % count}]. {ending}\n"
    })
    .join("")
}

test "a notebook of 800 notes can be written in, searched, surveyed and renamed" {
  set_time_limit(3m)
  tab = open_notebook()
  import_file(tab, "days.md", many_notes(800))
  expect tab.texts(css(".incoming .count")) == ["83", "41"]
  start_writing(tab, "Thick.")
  expect tab.value("Text") == "Thick."
  tab.type("Text", "Thick on [Day 799].")
  tab.click("Done")
  rename(tab, "Mist")
  expect tab.is_visible("Renamed to “Mist”, with 83 links updated.")
  expect listed_titles(tab)[..3] == ["Day 0", "Day 1", "Day 2"]
  tab.click("Loose ends")
  expect tab.texts(css(".count")) == ["2", "0", "1"]
  tab.click("Map")
  expect tab.count(css(".node")) == 805
  tab.type("Search", "smirr")
  tab.press("enter")
  expect heading(tab) == "Words"
}

test "every screen fits a phone and a tablet" {
  tab = open_notebook()
  for width in [360, 780] {
    tab.resize(width, 800)
    expect tab.bounding_box("Search").width > 120.0
    for screen in ["Map", "All notes", "Loose ends", "Desk"] {
      tab.click(role(:link, screen))
      expect not tab.overflows_horizontally(css("html"))
    }
  }
}

test "nothing that's clicked or typed at random breaks the page" {
  set_time_limit(3m)
  open_notebook().run_random_steps(150)
}

import test_tabs { BrowserTab, css, role, wait }
import ../helpers {
  heading, import_file, merge, open_note, open_notebook, open_with, preview_rename, reload, rename,
  start_writing, text_of,
}

with test_tabs

test "a note's unlinked mentions leave out those inside a longer title" {
  tab = open_notebook()
  expect tab.texts(css(".incoming .suggested :is(h2, h3, p)"))
    == ["Mentioned without a link 1", "Haar", "It brings fog from the sea."]
  expect tab.texts(css(".outgoing .suggested :is(h2, h3, p)"))
    == ["Could link to 1", "Fog bell", "Ring the fog bell, or the reef wins."]
  open_note(tab, "Fog bell")
  expect tab.texts(css(".incoming .suggested p"))
    == ["Ring the fog bell, or the reef wins.", "No fog bell carries in it."]
}

test "linking a mention turns it into a backlink, and adds only the brackets" {
  tab = open_notebook()
  tab.click("Link Fog in Haar")
  expect tab.texts(css(".backlinks h3")) == ["Fog bell", "Haar", "Tower"]
  expect tab.count(css(".incoming .suggested")) == 0
  expect text_of(tab, "Haar")
    == "A cold wind. It brings [fog] from the sea. No fog bell carries in it."
}

test "a suggestion can be taken from the text itself" {
  tab = open_notebook()
  tab.click(css(".prose [role=button]", text: "fog bell"))
  expect tab.texts(css(".citations h3")) == ["Reef", "Tower", "Fog bell"]
}

test "a double click in the text takes the suggestion, and doesn't follow the new link" {
  tab = open_notebook()
  tab.double_click(role(:button, "fog bell"))
  expect heading(tab) == "Fog" and tab.texts(css(".citations h3")) == ["Reef", "Tower", "Fog bell"]
}

test "a dismissed suggestion stays away until it's brought back" {
  tab = open_notebook()
  tab.click("Dismiss Fog in Haar")
  open_note(tab, "Haar")
  expect tab.texts(css(".outgoing .suggested h3")) == ["Fog bell"]
  tab.click("Bring back dismissed suggestions")
  expect tab.texts(css(".outgoing .suggested h3")) == ["Fog", "Fog bell"]
}

test "a mention in capitals is found from the note that it names" {
  tab = open_notebook()
  start_writing(tab, "WORDS fail.")
  open_note(tab, "Words")
  expect tab.texts(css(".incoming .suggested mark")) == ["WORDS"]
}

test "a double click takes one suggestion, and not the next one too" {
  tab = open_notebook()
  tab.click("Loose ends")
  spot = tab.bounding_box("Link Fog bell in Fog")
  tab.double_click("Link Fog bell in Fog")
  expect tab.bounding_box("Link Tower in Fog bell").overlaps(spot)
  expect tab.texts(css(".missing h3")) == ["Fog bell", "Haar", "Haar"]
}

test "a note is still drawn when two titles tie for the same words" {
  tab = open_notebook()
  import_file(tab, "streets.md", "# Grosse Strasse\n# Große Straße 1\n# Home\nAt Große Straße 1.")
  open_note(tab, "Home")
  expect tab.texts(css(".prose")) == ["At Große Straße 1."]
  expect tab.texts(css(".outgoing .suggested h3")) == ["Große Straße 1"]
}

test "dismissing a title doesn't hide the mentions of the note's next one" {
  tab = open_notebook()
  tab.click("Dismiss Fog in Haar")
  rename(tab, "Cold wind")
  expect tab.texts(css(".incoming .suggested mark")) == ["cold wind"]
  tab.click("Undo")
  expect tab.count(css(".incoming .suggested")) == 0
}

test "the longer title is suggested, linked and renamed, however its words are spaced" {
  words = each("fog  bell", "fog\u{a0}bell")
  tab = open_with([("Log", "Ring the {words}."), ("Fog", ""), ("Fog bell", "")])
  expect tab.texts(css(".outgoing .suggested h3")) == ["Fog bell"]
  open_note(tab, "Fog bell")
  tab.click("Link Fog bell in Log")
  expect tab.texts(css(".backlinks h2")) == ["Backlinks 1"]
  expect text_of(tab, "Log") == "Ring the [{words}]."
  open_note(tab, "Fog bell")
  rename(tab, "Gong")
  expect text_of(tab, "Log") == "Ring the [Gong]."
}

test "a line break still parts a title's words" {
  tab = open_with([("Log", "Ring the fog\nbell."), ("Fog", ""), ("Fog bell", "")])
  expect tab.texts(css(".outgoing .suggested h3")) == ["Fog"]
}

test "a whole emoji is suggested, and a part of one isn't" {
  tab = open_with([
    ("Parts", "👩\u{200d}🚀 and 👩🏽 and 🇺🇸🇪🇸"),
    ("Wholes", "👩 and 🇸🇪"),
    ("👩", ""),
    ("🇸🇪", ""),
  ])
  expect tab.texts(css(".outgoing .suggested h3")) == []
  open_note(tab, "Wholes")
  expect tab.texts(css(".outgoing .suggested h3")) == ["👩", "🇸🇪"]
}

fn suggested_words(tab: BrowserTab) -> List<Text> { tab.texts(css(".prose [role=button]")) }

test "a title isn't suggested or counted inside a www or an e-mail address" {
  addresses = "See www.example.org/weather/fog (WWW.FOG.COM) or fog@sea.org, me@fog.org."
  tab = open_with([("Sources", "{addresses} Then fog came."), ("Fog", "")])
  expect tab.texts(css(".outgoing .suggested .quote")) == ["Then fog came."]
  open_note(tab, "Fog")
  preview_rename(tab, "Mist")
  expect tab.is_visible("The old title stays in 1 mention without a link.")
}

test "what only looks like an address is prose" {
  tab = open_with([("Sources", "Awww.Fog again. Ask @fog, or see fog.com."), ("Fog", "")])
  expect suggested_words(tab) == ["Fog", "fog", "fog"]
}

test "a mention by another name is taken with its own words, and stays a backlink" {
  tab = open_with([
    ("Log", "[Ada] woke. [Ada Rae] rose. Miss Rae wrote."),
    ("Ada Rae|Ada|Miss Rae", ""),
  ])
  expect tab.texts(css(".outgoing .suggested :is(h3, mark)")) == ["Ada Rae", "Miss Rae"]
  tab.click("Link Miss Rae in Log")
  wait(1s)
  tab.reload()
  expect text_of(tab, "Log") == "[Ada] woke. [Ada Rae] rose. [Miss Rae] wrote."
  open_note(tab, "Ada Rae")
  expect tab.texts(css(".backlinks :is(h2, h3)")) == ["Backlinks 3", "Log"]
}

test "the longer name is suggested, whatever the titles are, and is found from its note" {
  tab = open_with([
    ("Log", "A crane fly sat on the fog bell. Crane swatted it."),
    ("Inspector Crane|Crane", ""),
    ("Crane fly", ""),
    ("Bell|Fog bell", ""),
    ("Fog", ""),
  ])
  expect tab.texts(css(".outgoing .suggested :is(h3, mark)"))
    == ["Crane fly", "crane fly", "Bell", "fog bell", "Inspector Crane", "Crane"]
  for (title, words) in [
    ("Crane fly", "crane fly"), ("Bell", "fog bell"), ("Inspector Crane", "Crane"),
  ] {
    open_note(tab, title)
    expect tab.texts(css(".incoming .suggested :is(h3, mark)")) == ["Log", words]
  }

  open_note(tab, "Fog")
  expect tab.count(css(".incoming .suggested")) == 0
}

test "a dismissal hides just that one name" {
  tab = open_with([("Log", "She will ask Will Gunn. He will know."), ("Will Gunn|Will", "")])
  expect suggested_words(tab) == ["will", "Will Gunn", "will"]
  tab.click(css(".suggested .slip:first-of-type [aria-label='Dismiss Will in Log']"))
  expect suggested_words(tab) == ["Will Gunn"]
  wait(1s)
  reload(tab)
  expect suggested_words(tab) == ["Will Gunn"]
}

// Log has Haar dismissed, and is stored as the page stored it before notes had other names.
fn open_earlier_notebook() -> BrowserTab {
  tab = open_with([("Log", ""), ("Fog", ""), ("Haar", "")])
  tab.store_file(
    "notes/1",
    `{"id":1,"title":"Log","text":"The haar and the fog.","edited":"2026-12-01T00:00:00Z","absorbed":[],"dismissed":[3]}`,
  )
  reload(tab)
  tab
}

test "a dismissal that an earlier version saved holds, and doesn't pass to the note's next title" {
  tab = open_earlier_notebook()
  expect suggested_words(tab) == ["fog"]
  open_note(tab, "Haar")
  rename(tab, "The haar")
  wait(1s)
  tab.reload()
  open_note(tab, "Log")
  expect suggested_words(tab) == ["The haar", "fog"]
}

test "a dismissal that an earlier version saved stays with a title that a merge keeps" {
  tab = open_earlier_notebook()
  open_note(tab, "Haar")
  merge(tab, "Fog")
  open_note(tab, "Log")
  expect suggested_words(tab) == ["fog"]
  reload(tab)
  expect suggested_words(tab) == ["fog"]
  tab.click("Bring back dismissed suggestions")
  expect suggested_words(tab) == ["haar", "fog"]
}

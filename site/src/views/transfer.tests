import test_tabs { css }
import ../helpers {
  empty_notebook, export_file, heading, import_file, import_together, listed_titles, open_note,
  open_notebook, open_with, other_names, reload, text_of,
}

with test_tabs

test "an export restores a notebook that has been emptied" {
  tab = open_notebook()
  exported = export_file(tab)
  empty_notebook(tab)
  expect heading(tab) == "An empty notebook"
  import_file(tab, "notes.md", exported)
  expect tab.is_visible("Imported 5 new notes.") and heading(tab) == "Fog"
  expect tab.texts(css(".backlinks h2")) == ["Backlinks 3"]
}

test "an import overwrites nothing, and says what it couldn't read" {
  tab = open_notebook()
  import_file(tab, "photo.txt", [0xff, 0xfe, 0xff])
  expect tab.is_visible("photo.txt couldn't be read as text.")
  import_file(tab, "Words.txt", "Gloaming.")
  expect text_of(tab, "Words") == "Skerry and smirr." and text_of(tab, "Words (2)") == "Gloaming."
}

test "an imported note that gets a number doesn't take the title of a later one" {
  tab = open_notebook()
  import_file(tab, "notes.md", "# Fog\nThin.\n# Fog (2)\nThick.")
  expect text_of(tab, "Fog (2)") == "Thick." and text_of(tab, "Fog (3)") == "Thin."
}

test "the lines above a heading don't take its title, and the links to it" {
  tab = open_notebook()
  import_file(tab, "Reef.md", "---\ntags: sea\n---\n# Reef\nSharp.")
  expect text_of(tab, "Reef") == "Sharp." and text_of(tab, "Reef (2)") == "---\ntags: sea\n---"
}

test "a file whose lines end in carriage returns isn't read as one long title" {
  tab = open_notebook()
  import_file(tab, "old.txt", "# Reef\rSharp.\rDry at low tide.")
  tab.click(css(".citations a", text: "Reef"))
  expect tab.texts(css(".prose")) == ["Sharp. Dry at low tide."]
}

test "an import's links follow the notes that get numbers, and repeating it adds nothing" {
  tab = open_with([("Fog", "Mine."), ("Bell", "My bell."), ("Log", "In [Fog].")])
  file = "# Fog\nHear the [Bell].\n# Bell\nRung in [fog].\n"
    + "# Boat\nLost in [[Fog]], says the [Log]. Thick fog."
  import_file(tab, "theirs.md", file)
  expect tab.is_visible("Imported 3 new notes.")
  expect tab.texts(css(".backlinks :is(h2, h3)")) == ["Backlinks 1", "Log"]
  expect text_of(tab, "Fog (2)") == "Hear the [Bell (2)]."
  expect tab.texts(css(".backlinks :is(h2, h3)")) == ["Backlinks 2", "Bell (2)", "Boat"]
  expect text_of(tab, "Bell (2)") == "Rung in [Fog (2)]."
  expect text_of(tab, "Boat") == "Lost in [[Fog (2)]], says the [Log]. Thick fog."
  import_file(tab, "again.md", file)
  expect tab.is_visible("Imported 0 new notes.")
  reload(tab)
  import_file(tab, "once more.md", file)
  expect tab.is_visible("Imported 0 new notes.")
}

test "an old backup adds only the note that has changed since" {
  tab = open_with([("Fog", "New."), ("Log", "In [Fog].")])
  import_file(tab, "backup.md", "# Fog\nOld.\n# Log\nIn [Fog].")
  expect tab.is_visible("Imported 1 new note.") and tab.texts(css(".backlinks h3")) == ["Log"]
  expect text_of(tab, "Fog (2)") == "Old." and text_of(tab, "Log") == "In [Fog]."
}

test "files that are chosen together are one import" {
  tab = open_with([("Fog", "Mine.")])
  tab.add_file("Fog.md", "text/plain", "Theirs.")
  tab.add_file("Boat.md", "text/plain", "In [Fog].")
  import_together(tab, ["Fog.md", "Boat.md"])
  expect text_of(tab, "Boat") == "In [Fog (2)]."
  tab.click("Undo")
  expect listed_titles(tab) == ["Fog"]
}

test "other names are exported after the heading and come back, and a text like that line stays text" {
  tab = open_with([("Ada Rae|Rae, Miss|Ada", ""), ("Card", "Also called: [Tam]")])
  exported = export_file(tab)
  expect exported.starts_with("# Ada Rae\nAlso called: [Ada] [Rae, Miss]\n")
  empty_notebook(tab)
  import_file(tab, "notes.md", exported)
  expect text_of(tab, "Ada Rae") == "" and other_names(tab) == ["Ada", "Rae, Miss"]
  expect text_of(tab, "Card") == "Also called: [Tam]" and other_names(tab) == []
  import_file(tab, "again.md", exported)
  expect tab.is_visible("Imported 0 new notes.")
}

test "an import leaves off a name that's taken, says so, and keeps the links by it" {
  tab = open_with([("Ada Rae|Ada|Keeper", "")])
  file = "# Ada Gunn\nAlso called: [Ada] [Mrs Gunn]\n# Keeper\nA job.\n"
    + "# Boat\n[Ada], or [Mrs Gunn], is the [Keeper]."
  import_file(tab, "theirs.md", file)
  expect tab.is_visible("Imported 3 new notes.")
  expect tab.is_visible("1 name was left off, since no name can belong to two notes.")
  expect other_names(tab) == ["Ada", "Keeper"]
    and tab.texts(css(".backlinks h2")) == ["Backlinks 0"]
  expect text_of(tab, "Boat") == "[Ada Gunn], or [Mrs Gunn], is the [Keeper (2)]."
  expect text_of(tab, "Keeper (2)") == "A job."
  open_note(tab, "Ada Gunn")
  expect other_names(tab) == ["Mrs Gunn"]
  reload(tab)
  import_file(tab, "again.md", file)
  expect tab.is_visible("Imported 0 new notes.") and not tab.screen().contains("left off")
}

import test_tabs { css, role, wait }
import ../helpers {
  follow, heading, open_another_tab, open_note, open_notebook, open_with, reload, start_writing,
  text_of, trail, write,
}

with test_tabs

test "a link that's typed gets a backlink, and loses it when it's deleted" {
  tab = open_notebook()
  write(tab, "Thick. It needs better [words]. Later.")
  follow(tab, "words")
  expect tab.texts(css(".backlinks .quote")) == ["It needs better words."]
  open_note(tab, "Tower")
  expect tab.texts(css(".backlinks h2")) == ["Backlinks 0"]
}

test "a bracket offers titles, and Enter finishes the link" {
  tab = open_notebook()
  start_writing(tab, "Écoute [fog b")
  expect tab.texts(role(:option)) == ["Fog bell", "fog b (not written yet)"]
  tab.press("enter")
  expect tab.value("Text") == "Écoute [Fog bell]" and tab.count(role(:option)) == 0
}

test "a bracket offers other names too, and the link gets the one that she picks" {
  tab = open_with([("Tam Rae", ""), ("Ada Rae|Ada|Miss Rae", "")])
  start_writing(tab, "[ada")
  expect tab.texts(role(:option)) == ["Ada (another name for Ada Rae)", "Ada Rae"]
  tab.type("Text", "[miss")
  tab.click(role(:option, "Miss Rae (another name for Ada Rae)"))
  expect tab.value("Text") == "[Miss Rae]"
  tab.click("Done")
  follow(tab, "Miss Rae")
  expect trail(tab) == ["Tam Rae", "Ada Rae"]
}

test "a box isn't offered as a note to write, or tinted as a link" {
  tab = open_notebook()
  start_writing(tab, "Then [x")
  expect tab.texts(role(:option)) == ["x (not written yet)"]
  tab.type("Text", "- [x")
  expect tab.count(role(:option)) == 0
  tab.type("Text", "- [x] Ask [Tam]")
  expect tab.value("Text") == "- [x] Ask [Tam]" and tab.count(css(".editor mark")) == 1
}

test "Escape closes the titles first, and then the editor" {
  tab = open_notebook()
  start_writing(tab, "[to")
  tab.press("escape")
  expect tab.is_visible("Done") and tab.count(role(:option)) == 0
  tab.press("escape")
  expect tab.is_focused("Edit") and tab.texts(css(".prose")) == ["[to"]
}

test "writing is kept if she leaves or reloads in the middle of it" {
  tab = open_notebook()
  start_writing(tab, "Half a thou")
  tab.click(css(".backlinks a", text: "Tower"))
  tab.back()
  expect tab.is_visible("Edit")
  reload(tab)
  expect text_of(tab, "Fog") == "Half a thou"
}

test "a note that was only a link can be written" {
  tab = open_notebook()
  tab.click(css(".citations a", text: "Reef"))
  tab.click("Write this note")
  expect tab.is_focused("Text")
  tab.type("Text", "Sharp. Dry at low tide.")
  expect trail(tab) == ["Fog", "Reef"]
  tab.back()
  expect heading(tab) == "Fog" and tab.texts(css(".citations p")) == ["Sharp.", "It has 112 steps."]
}

test "two tabs that write at once keep each other's work" {
  first = open_notebook()
  second = open_another_tab("/#note/-/-/Words")
  first.click("Edit")
  second.click("Edit")
  first.type("Text", "From the first.")
  second.type("Text", "From the second, on [Fog].")
  wait(1s)
  expect first.has_text(css(".backlinks"), "From the second, on Fog.")
  expect second.texts(css(".citations p")) == ["From the first."]
}

test "she's told if the browser won't save her writing, and it stays on the screen" {
  tab = open_notebook()
  tab.click("Edit")
  tab.set_storage_full(true)
  tab.type("Text", "Too much.")
  wait(2s)
  expect tab.has_text(role(:alert), "couldn't be saved") and tab.value("Text") == "Too much."
}

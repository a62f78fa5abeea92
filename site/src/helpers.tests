// What the page's tests share.
import json
import test_tabs { BrowserTab, css, open_blank_tab, open_tab, role, wait }
import ./rules/saved { SavedNote }

// A notebook that's small enough to work out by hand. It opens at Fog.
const small_notebook: List<(Text, Text)> = [
  ("Fog", "It hides the [Reef] and the [Tower]. Ring the fog bell, or the [reef] wins."),
  ("Fog bell", "Cast in bronze. It's rung in [fog], and only in [Fog]. It hangs in the tower."),
  ("Tower", "It has 112 steps. From the top, [Fog] looks solid. So does [Haar]."),
  ("Haar", "A cold wind. It brings fog from the sea. No fog bell carries in it."),
  ("Words", "Skerry and smirr."),
]

pub fn open_notebook() -> BrowserTab { open_with(small_notebook) }

// Takes each note's names and text, and opens at the first. The names are written as
// "Title|Other name|Another".
//
// The ids count from 1, as the sample's do, so the page shows the sample's notice above these notes
// too. That leaves the tests of layout the least room. A test of the notice opens the real sample.
pub fn open_with(notes: [(Text, Text)]) -> BrowserTab {
  tab = open_blank_tab()
  tab.store(:local, "has-begun", "true")
  tab.visit("/")
  for index, (names, text) in notes { store_note(tab, index + 1, names, text) }

  reload(tab)
  tab
}

pub fn open_another_tab(address: Str = "/") -> BrowserTab {
  tab = open_tab(address)
  wait(1s)
  tab
}

pub fn open_twice(notes: [(Text, Text)]) -> (BrowserTab, BrowserTab) {
  (open_with(notes), open_another_tab())
}

pub fn reload(tab: BrowserTab) {
  tab.reload()
  wait(1s)
}

// Saves a note as another tab would. Those with lower ids were edited later.
pub fn store_note(tab: BrowserTab, id: Int, names: Str, text: Str) {
  written = names.split('|').list().map(name => "{name}")
  note = SavedNote {
    id,
    title: written[0],
    other_names: written[1..],
    text,
    edited: Moment.from_ms(1_000_000 - id),
  }

  tab.store_file("notes/{id}", json.encode(note))
}

pub fn heading(tab: BrowserTab) -> Text { tab.texts(css("h1")).join("|") }

pub fn other_names(tab: BrowserTab) -> List<Text> { tab.texts(css(".also-called .name > span")) }

pub fn follow(tab: BrowserTab, link: Str) { tab.click(css(".prose a", text: link)) }

// The note's boxes count from 1.
pub fn box(number: Int) -> Text { css(".prose input:nth-of-type({number})") }

// Whether each of them is ticked.
pub fn shown_ticks(tab: BrowserTab) -> List<Bool> {
  List.filled_by(tab.count(css(".prose input")), index => tab.is_checked(box(index + 1)))
}

pub fn trail(tab: BrowserTab) -> List<Text> { tab.texts(css(".trail a")) }

pub fn open_note(tab: BrowserTab, title: Str) {
  tab.visit("/#note/-/-/{title.percent_encode()}")
  wait(1s)
}

// A note's text as the editor has it, brackets and all.
pub fn text_of(tab: BrowserTab, title: Str) -> Text {
  open_note(tab, title)
  tab.click("Edit")
  text = tab.value("Text")
  tab.click("Done")
  text
}

// Goes to All notes.
pub fn listed_titles(tab: BrowserTab) -> List<Text> {
  tab.click("All notes")
  tab.texts(css("td a"))
}

// Leaves the new note open for writing.
pub fn begin_note(tab: BrowserTab, title: Str) {
  tab.click("New note")
  tab.type("Title", title)
  tab.press("enter")
}

// The steps from here to `delete` act on the note that's open, and don't wait for it to be saved.
pub fn start_writing(tab: BrowserTab, text: Str) {
  tab.click("Edit")
  tab.type("Text", text)
}

pub fn write(tab: BrowserTab, text: Str) {
  start_writing(tab, text)
  tab.click("Done")
}

pub fn add_name(tab: BrowserTab, name: Str) {
  tab.click("Add another name")
  tab.type("Other name", name)
  tab.press("enter")
}

pub fn remove_name(tab: BrowserTab, name: Str) {
  tab.click("Remove the name {name}")
  tab.click("Remove name")
}

pub fn preview_rename(tab: BrowserTab, title: Str) {
  tab.click("Rename")
  tab.type("New title", title)
}

pub fn rename(tab: BrowserTab, title: Str) {
  preview_rename(tab, title)
  tab.press("enter")
}

pub fn preview_merge(tab: BrowserTab, into: Str) {
  tab.click("Merge")
  tab.click(role(:option, into))
}

pub fn merge(tab: BrowserTab, into: Str) {
  preview_merge(tab, into)
  tab.click("Merge notes")
}

pub fn delete(tab: BrowserTab) {
  tab.click("Delete")
  tab.click("Delete note")
}

// These three go to the note first, and then wait until other tabs have heard of the change.
pub fn open_and_write(tab: BrowserTab, title: Str, text: Str) {
  open_note(tab, title)
  write(tab, text)
  wait(1s)
}

pub fn open_and_rename(tab: BrowserTab, title: Str, new_title: Str) {
  open_note(tab, title)
  rename(tab, new_title)
  wait(1s)
}

pub fn open_and_merge(tab: BrowserTab, title: Str, into: Str, keeps_old_title: Bool = true) {
  open_note(tab, title)
  preview_merge(tab, into)
  if not keeps_old_title { tab.click("Keep “{title}” as another name") }
  tab.click("Merge notes")
  wait(1s)
}

pub fn ask_to_empty(tab: BrowserTab) {
  tab.click("More")
  tab.click("Start an empty notebook…")
}

pub fn empty_notebook(tab: BrowserTab) {
  ask_to_empty(tab)
  tab.click("Delete all notes")
}

// Returns the contents of the file.
pub fn export_file(tab: BrowserTab) -> List<u8> {
  tab.click("More")
  tab.click("Export as Markdown")
  (tab.downloads().last() else panic("an export is a download")).body
}

pub fn import_file(tab: BrowserTab, name: Str, contents: [u8]) {
  tab.add_file(name, "text/plain", contents)
  import_together(tab, [name])
}

// Takes the names of files that have been added to the tab.
pub fn import_together(tab: BrowserTab, names: [Str]) {
  tab.click("More")
  tab.click("Import…")
  tab.drop_files(css(".drop-zone"), names)
  wait(1s)
}

// Runs of changes are made through the page, and to a plain list of titles and texts beside it.
import random
import test_tabs { BrowserTab, css, role, wait }
import ../helpers { open_note, open_with, text_of }
import ../rules/helpers as scraps { Scrap }
import ../rules/plain

with test_tabs

table Name   | text: Str {
  fog        | "FOG"
  bell       | "Bell"
  fog_bell   | "Fog bell"
  cafe       | "cafe\u{301}"
  reef       | "Reef"
  lighthouse | "灯台"
}

// A number picks one of the notes that there are by then.
type Step =
  | rename(u8, Name)
  | merge(u8, u8)
  | write(u8, Text)
  | link(u8)
  | create(Name)
  | delete(u8)
  | undo
  | redo
  | reload

data PlainNote { title: Text, text: Text }

data Model {
  notes: List<PlainNote>,
  past: List<List<PlainNote>> = [],
  future: List<List<PlainNote>> = [],
}

fn Model.change(edit self, notes: [PlainNote]) {
  @past.push(@notes)
  @future.clear()
  @notes = notes
}

fn Model.pick(self, number: u8) -> PlainNote? {
  if @notes.is_empty() { none } else { @notes[Int(number) % @notes.size] }
}

fn Model.others(self, note: PlainNote) -> List<PlainNote> { @notes.filter(other => other != note) }

fn replaced(notes: [PlainNote], was: PlainNote, now: PlainNote) -> List<PlainNote> {
  notes.map(note => if note == was { now } else { note })
}

fn relinked(notes: [PlainNote], from: Str, to: Str) -> List<PlainNote> {
  notes.map(note => PlainNote { ..note, text: plain.relinked(note.text, from, to) })
}

fn rename_note(tab: BrowserTab, edit model: Model, note: PlainNote, title: Str) {
  open_note(tab, note.title)
  tab.click("Rename")
  tab.type("New title", title)
  is_taken = model.others(note).any(other => plain.is_same_title(other.title, title))
  if is_taken or title == note.title {
    expect tab.is_disabled(role(:button, "Rename note"))
    tab.click("Cancel")
    return
  }

  check_preview(tab, model.notes, note.title, title)
  tab.press("enter")
  model.change(
    relinked(replaced(model.notes, note, PlainNote { ..note, title }), note.title, title)
  )
}

fn merge_notes(tab: BrowserTab, edit model: Model, gone: PlainNote, kept: PlainNote) {
  if gone == kept { return }
  open_note(tab, gone.title)
  tab.click("Merge")
  tab.click(role(:option, kept.title))
  check_preview(tab, model.notes, gone.title, kept.title)
  tab.click("Keep “{gone.title}” as another name")
  tab.click("Merge notes")
  text = [kept.text, gone.text].filter(half => not half.is_empty()).join("\n\n")
  model.change(
    relinked(replaced(model.others(gone), kept, PlainNote { ..kept, text }), gone.title, kept.title)
  )
}

fn write_in(tab: BrowserTab, edit model: Model, note: PlainNote, typed: Str) {
  // A field can't hold a carriage return. The last line break keeps titles from being offered.
  text = typed.replace("\r", "") + "\n"
  if text == note.text.replace("\r", "") { return }
  open_note(tab, note.title)
  tab.click("Edit")
  tab.type("Text", text)
  tab.click("Done")
  model.change(replaced(model.notes, note, PlainNote { ..note, text }))
}

fn take_first_suggestion(tab: BrowserTab, edit model: Model, note: PlainNote) {
  found = plain.suggestions(note.text, [note.title], model.notes.map(other => other.title))
  plain.Found { start, end, .. } = found.first() else return
  open_note(tab, note.title)
  tab.click(css(".prose button:first-of-type"))
  text = "{note.text[..start]}[{note.text[start..end]}]{note.text[end..]}"
  model.change(replaced(model.notes, note, PlainNote { ..note, text }))
}

fn create_note(tab: BrowserTab, edit model: Model, title: Str) {
  if model.notes.any(note => plain.is_same_title(note.title, title)) { return }
  tab.click("New note")
  tab.type("Title", title)
  tab.press("enter")
  tab.click("Done")
  model.change(model.notes + [PlainNote { title, text: "" }])
}

fn delete_note(tab: BrowserTab, edit model: Model, note: PlainNote) {
  open_note(tab, note.title)
  tab.click("Delete")
  tab.click("Delete note")
  model.change(model.others(note))
}

fn take_step(tab: BrowserTab, edit model: Model, step: Step) {
  match step {
    :rename(note, name) => rename_note(tab, edit model, model.pick(note) else return, name.text)
    :merge(gone, kept) =>
      merge_notes(tab, edit model, model.pick(gone) else return, model.pick(kept) else return)
    :write(note, typed) => write_in(tab, edit model, model.pick(note) else return, typed)
    :link(note) => take_first_suggestion(tab, edit model, model.pick(note) else return)
    :create(name) => create_note(tab, edit model, name.text)
    :delete(note) => delete_note(tab, edit model, model.pick(note) else return)
    :undo => if model.past.pop() is some(notes) {
      tab.click("Undo")
      model.future.push(replace(edit model.notes, notes))
    }
    :redo => if model.future.pop() is some(notes) {
      tab.click("Redo")
      model.past.push(replace(edit model.notes, notes))
    }
    :reload => {
      tab.reload()
      model = Model { notes: model.notes }
    }
  }
}

// A page doesn't show spaces just as they were typed.
fn squeezed(text: Str) -> Text {
  text.char_list().map(char => "{char}").filter(char => not char.is_blank()).join("")
}

fn shown(tab: BrowserTab, selector: Str) -> List<Text> {
  tab.texts(css(selector)).map(text => squeezed(text))
}

fn links_in(note: PlainNote, title: Str) -> List<Text> {
  plain.links(note.text).map(link => link.title).filter(cited => plain.is_same_title(cited, title))
}

fn in_order(notes: [PlainNote]) -> List<PlainNote> {
  notes.sorted_by(note => note.title.lower_ascii())
}

fn check_preview(tab: BrowserTab, notes: [PlainNote], from: Str, to: Str) {
  links = notes.sum(note => links_in(note, from).size).with_noun("link", "links")
  expect tab.is_visible("{links} will be updated. No other text changes.")
  lines = notes.sum(note => note.text.lines().count(line => plain.relinked(line, from, to) != line))
  expect tab.count(css(".changes p")) == lines

  // What's left to reword doesn't depend on which note it's in.
  written = notes.map(note => note.title)
  left = notes.sum(note => plain.suggestions(note.text, [], written).count(it => it.title == from))
  reminder = "The old title stays in {left.with_noun("mention", "mentions")} without a link."
  expect tab.texts(css("form > p > .muted")) == if left > 0 { [reminder] } else { [] }

  // Each link that led nowhere, and will now lead to a note, is announced.
  broken = notes
    .flat_map(note => plain.links(note.text))
    .filter(link => not notes.any(note => plain.is_same_title(note.title, link.title)))
  mended = broken.count(link => plain.is_same_title(link.title, to))
  warning =
    "{mended.with_noun("link", "links")} to the unwritten “{to}” will now lead to this note."
  expect tab.texts(css("form > p")).filter(text => text.contains("unwritten"))
    == if mended > 0 { [warning] } else { [] }
}

fn read_back(tab: BrowserTab, notes: [PlainNote]) {
  tab.click("All notes")
  expect tab.texts(css("td a")) == in_order(notes).map(note => note.title)
  for note in notes {
    expect text_of(tab, note.title).replace("\r", "") == note.text.replace("\r", "")
  }

  for name in Name.all {
    open_note(tab, name.text)
    var expected = List<Text>()
    for source in in_order(notes) {
      links = links_in(source, name.text)
      if not links.is_empty() { expected.append([source.title] + links) }
    }

    expect shown(tab, ".backlinks :is(h3, mark)") == expected.map(text => squeezed(text))
  }
}

fn run(endings: [Text], steps: [Step]) {
  openings = [
    ("Fog", "[fog] [Bell] [Reef]\ncafé in fog, "),
    ("Bell", "[[FOG]] [café] fog "),
    ("Café", "[Fog bell] [灯台] bell "),
    ("Fog bell", ""),
  ]
  notes = List.filled_by(4, index => PlainNote {
    title: openings[index].0,
    text: openings[index].1 + endings[index],
  })

  tab = open_with(notes.map(note => (note.title, note.text)))
  tab.set_frame_rate(4)
  var model = Model { notes }
  for step in steps {
    take_step(tab, edit model, step)
    wait(1s)
    expect tab.is_disabled("Undo") == model.past.is_empty()
    expect tab.is_disabled("Redo") == model.future.is_empty()
  }

  read_back(tab, model.notes)
  tab.reload()
  wait(1s)
  read_back(tab, model.notes)
}

fn draw_text(edit dice: random.Rng) -> Text {
  scraps.text_of(List.filled_by(12, _ => Scrap.all[dice.below(Scrap.all.size)]))
}

fn draw_step(edit dice: random.Rng) -> Step {
  (note, other) = (u8(dice.below(60)), u8(dice.below(60)))
  name = Name.all[dice.below(Name.all.size)]
  match dice.below(20) {
    0..=3 => :rename(note, name)
    4..=6 => :merge(note, other)
    7..=10 => :undo
    11..=12 => :redo
    13..=14 => :link(note)
    15..=16 => :create(name)
    17 => :write(note, "[{name.text}] {draw_text(edit dice)}")
    18 => :delete(note)
    else => :reload
  }
}

// A run takes seconds, so these are drawn from a few seeds and not by the test's parameters.
test "after a run of changes, every text and backlink is what the plain rules give" {
  set_time_limit(5m)
  var dice = random.new(each(0..12))
  endings = List.filled_by(4, _ => draw_text(edit dice))
  run(endings, List.filled_by(24, _ => draw_step(edit dice)))
}

test "a chain of renames and merges can be undone, redone and taken another way" {
  set_time_limit(3m)
  chain: List<Step> = [:rename(0, :reef), :merge(1, 0), :rename(1, :fog), :merge(0, 2), :link(0)]
  ending: List<Step> = each(
    [],
    [:undo, :undo, :undo, :undo, :undo],
    [:undo, :undo, :undo, :redo],
    [:undo, :undo, :merge(1, 0), :redo, :reload, :undo],
  )
  run(["", "", "", ""], chain + ending)
}

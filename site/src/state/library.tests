// Runs of changes are made through the page, and to a plain list of names and texts beside it.
import random
import test_tabs { BrowserTab, css, role, wait }
import ../helpers {
  begin_note, box, delete, listed_titles, open_note, open_with, other_names, preview_merge,
  preview_rename, reload, shown_ticks, text_of, write,
}
import ../rules/helpers as scraps { Scrap }
import ../rules/plain

with test_tabs

table Name   | text: Str {
  fog        | "FOG"
  bell       | "Bell"
  fog_bell   | "Fog bell"
  cafe       | "cafe\u{301}"
  reef       | "Reef"
  lighthouse | "灯台"
  cross      | "x"
}

// A number picks one of the notes that there are by then.
type Step =
  | rename(u8, Name, keeps: Bool)
  | merge(u8, u8, keeps: Bool)
  | add_name(u8, Name)
  | remove_name(u8)
  | dismiss(u8)
  | write(u8, Text)
  | link(u8)
  | tick(u8, u8)
  | create(Name)
  | delete(u8)
  | undo
  | redo
  | reload

data PlainNote { title: Text, text: Text, others: List<Text> = [], dismissed: List<Text> = [] }

fn PlainNote.names(self) -> List<Text> { [@title] + @others }

fn is_one_of(name: Str, names: [Text]) -> Bool {
  names.any(other => plain.is_same_title(other, name))
}

fn all_names(notes: [PlainNote]) -> List<Text> { notes.flat_map(note => note.names()) }

fn suggested_in(note: PlainNote, notes: [PlainNote]) -> List<plain.Found> {
  plain.suggestions(note.text, note.names(), all_names(notes))
    .filter(found => not is_one_of(found.title, note.dismissed))
}

data Model {
  notes: List<PlainNote>,
  past: List<List<PlainNote>> = [],
  future: List<List<PlainNote>> = [],
}

fn Model.change(edit self, notes: [PlainNote]) {
  @past.push(@notes)
  @future.clear()
  @notes = notes.map(note => PlainNote {
    ..note,
    dismissed: note.dismissed.filter(name => is_one_of(name, all_names(notes))),
  })
}

fn Model.pick(self, number: u8) -> PlainNote? {
  if @notes.is_empty() { none } else { @notes[Int(number) % @notes.size] }
}

fn Model.others(self, note: PlainNote) -> List<PlainNote> { @notes.filter(other => other != note) }

fn replaced(notes: [PlainNote], was: PlainNote, now: PlainNote) -> List<PlainNote> {
  notes.map(note => if note == was { now } else { note })
}

fn relinked(notes: [PlainNote], from: Str, to: Str) -> List<PlainNote> {
  notes.map(note => PlainNote { ..note, text: plain.relinked(note.text, from, to) })
}

fn rename_note(tab: BrowserTab, edit model: Model, note: PlainNote, title: Str, keeps: Bool) {
  open_note(tab, note.title)
  preview_rename(tab, title)
  is_taken = is_one_of(title, all_names(model.others(note)))
  if is_taken or title == note.title {
    expect tab.is_disabled(role(:button, "Rename note"))
    tab.click("Cancel")
    return
  }

  check_preview(tab, model.notes, note.title, title)
  is_kept = keeps and not plain.is_same_title(title, note.title)
  if is_kept { tab.click("Keep “{note.title}” as another name") }
  tab.click(role(:button, "Rename note"))
  others = (if is_kept { note.names() } else { note.others }).filter(
    name => not plain.is_same_title(name, title)
  )
  model.change(
    relinked(replaced(model.notes, note, PlainNote { ..note, title, others }), note.title, title)
  )
}

fn merge_notes(tab: BrowserTab, edit model: Model, gone: PlainNote, kept: PlainNote, keeps: Bool) {
  if gone == kept { return }
  open_note(tab, gone.title)
  preview_merge(tab, kept.title)
  check_preview(tab, model.notes, gone.title, kept.title)
  if not keeps { tab.click("Keep “{gone.title}” as another name") }
  tab.click("Merge notes")
  both = PlainNote {
    title: kept.title,
    text: [kept.text, gone.text].filter(half => not half.is_empty()).join("\n\n"),
    others: kept.others + if keeps { gone.names() } else { gone.others },
    dismissed: kept.dismissed + gone.dismissed,
  }

  model.change(relinked(replaced(model.others(gone), kept, both), gone.title, kept.title))
}

fn add_name_to(tab: BrowserTab, edit model: Model, note: PlainNote, name: Str) {
  open_note(tab, note.title)
  tab.click("Add another name")
  tab.type("Other name", name)
  if model.notes.first_where(other => is_one_of(name, other.names())) is some(holder) {
    expect tab.is_disabled("Add name")
      and tab.has_text(css("form [role=alert]"), "“{holder.title}”.")
    tab.click("Cancel")
    return
  }

  check_warning(tab, model.notes, name)
  tab.press("enter")
  model.change(replaced(model.notes, note, PlainNote { ..note, others: note.others + [name] }))
}

fn remove_first_name(tab: BrowserTab, edit model: Model, note: PlainNote) {
  name = note.others.first() else return
  open_note(tab, note.title)
  tab.click("Remove the name {name}")
  links = model.notes.sum(source => links_in(source, [name]).size).with_noun("link", "links")
  expect tab.is_visible("{links} will lead to an unwritten page. No text changes.")
  tab.click("Remove name")
  model.change(replaced(model.notes, note, PlainNote { ..note, others: note.others[1..] }))
}

fn dismiss_first_suggestion(tab: BrowserTab, edit model: Model, note: PlainNote) {
  found = suggested_in(note, model.notes).first() else return
  open_note(tab, note.title)
  tab.click(css(".outgoing .suggested .slip:first-of-type .icon[aria-label]"))
  model.change(replaced(model.notes, note, PlainNote {
    ..note,
    dismissed: note.dismissed + [found.title],
  }))
}

fn write_in(tab: BrowserTab, edit model: Model, note: PlainNote, typed: Str) {
  // A field can't hold a carriage return. The last line break keeps titles from being offered.
  text = typed.replace("\r", "") + "\n"
  if text == note.text.replace("\r", "") { return }
  open_note(tab, note.title)
  write(tab, text)
  model.change(replaced(model.notes, note, PlainNote { ..note, text }))
}

fn take_first_suggestion(tab: BrowserTab, edit model: Model, note: PlainNote) {
  found = suggested_in(note, model.notes)
  plain.Found { start, end, .. } = found.first() else return
  open_note(tab, note.title)
  task = plain.boxes(note.text).find_where(it => it.end <= start < it.end + it.words.size)
  parent = task.map(index => ".task:nth-of-type({index + 1})") else ".prose"
  tab.click(css("{parent} > :nth-child(1 of [role=button])"))
  text = plain.with_link(note.text[..start], note.text[start..end], note.text[end..])
  model.change(replaced(model.notes, note, PlainNote { ..note, text }))
}

fn click_box(tab: BrowserTab, edit model: Model, note: PlainNote, number: u8) {
  boxes = plain.boxes(note.text)
  if boxes.is_empty() { return }
  index = Int(number) % boxes.size
  plain.Box { end, is_ticked, .. } = boxes[index]
  open_note(tab, note.title)
  tab.click(box(index + 1))
  text = note.text[..end - 3] + (if is_ticked { "[ ]" } else { "[x]" }) + note.text[end..]
  model.change(replaced(model.notes, note, PlainNote { ..note, text }))
}

fn create_note(tab: BrowserTab, edit model: Model, title: Str) {
  if is_one_of(title, all_names(model.notes)) { return }
  begin_note(tab, title)
  tab.click("Done")
  model.change(model.notes + [PlainNote { title, text: "" }])
}

fn delete_note(tab: BrowserTab, edit model: Model, note: PlainNote) {
  open_note(tab, note.title)
  delete(tab)
  model.change(model.others(note))
}

fn take_step(tab: BrowserTab, edit model: Model, step: Step) {
  match step {
    :rename(note, name, keeps) =>
      rename_note(tab, edit model, model.pick(note) else return, name.text, keeps)
    :merge(gone, kept, keeps) => merge_notes(
      tab,
      edit model,
      model.pick(gone) else return,
      model.pick(kept) else return,
      keeps,
    )
    :add_name(note, name) => add_name_to(tab, edit model, model.pick(note) else return, name.text)
    :remove_name(note) => remove_first_name(tab, edit model, model.pick(note) else return)
    :dismiss(note) => dismiss_first_suggestion(tab, edit model, model.pick(note) else return)
    :write(note, typed) => write_in(tab, edit model, model.pick(note) else return, typed)
    :link(note) => take_first_suggestion(tab, edit model, model.pick(note) else return)
    :tick(note, number) => click_box(tab, edit model, model.pick(note) else return, number)
    :create(name) => create_note(tab, edit model, name.text)
    :delete(note) => delete_note(tab, edit model, model.pick(note) else return)
    :undo => if model.past.pop() is some(notes) {
      tab.click("Undo")
      model.future.push(replace(edit model.notes, notes))
    }
    :redo => if model.future.pop() is some(notes) {
      tab.click("Redo")
      model.past.push(replace(edit model.notes, notes))
    }
    :reload => {
      tab.reload()
      model = Model { notes: model.notes }
    }
  }
}

// A page doesn't show spaces just as they were typed.
fn squeezed(text: Str) -> Text {
  text.char_list().map(char => "{char}").filter(char => not char.is_blank()).join("")
}

fn shown(tab: BrowserTab, selector: Str) -> List<Text> {
  tab.texts(css(selector)).map(text => squeezed(text))
}

fn links_in(note: PlainNote, names: [Text]) -> List<Text> {
  plain.links(note.text).map(link => link.title).filter(cited => is_one_of(cited, names))
}

fn in_order(notes: [PlainNote]) -> List<PlainNote> {
  notes.sorted_by(note => note.title.lower_ascii())
}

fn check_preview(tab: BrowserTab, notes: [PlainNote], from: Str, to: Str) {
  links = notes.sum(note => links_in(note, [from]).size).with_noun("link", "links")
  expect tab.is_visible("{links} will be updated. No other text changes.")
  lines = notes.sum(note => note.text.lines().count(line => plain.relinked(line, from, to) != line))
  expect tab.count(css(".changes p")) == lines

  // What's left to reword doesn't depend on which note it's in.
  written = all_names(notes)
  left = notes.sum(note => plain.suggestions(note.text, [], written).count(it => it.title == from))
  reminder = "The old title stays in {left.with_noun("mention", "mentions")} without a link."
  expect tab.texts(css("form > p > .muted")) == if left > 0 { [reminder] } else { [] }
  check_warning(tab, notes, to)
}

// Each link that led nowhere, and will now lead to a note, is announced.
fn check_warning(tab: BrowserTab, notes: [PlainNote], to: Str) {
  broken = notes
    .flat_map(note => plain.links(note.text))
    .filter(link => not is_one_of(link.title, all_names(notes)))
  mended = broken.count(link => plain.is_same_title(link.title, to))
  warning =
    "{mended.with_noun("link", "links")} to the unwritten “{to}” will now lead to this note."
  expect tab.texts(css("form > p")).filter(text => text.contains("unwritten"))
    == if mended > 0 { [warning] } else { [] }
}

fn read_back(tab: BrowserTab, notes: [PlainNote]) {
  expect listed_titles(tab) == in_order(notes).map(note => note.title)
  for note in notes {
    expect text_of(tab, note.title).replace("\r", "") == note.text.replace("\r", "")
    expect other_names(tab) == note.others.sorted_by(name => name.lower_ascii())
    expect shown_ticks(tab) == plain.ticks(note.text)
    expect shown(tab, ".prose [role=button]")
      == suggested_in(note, notes).map(found => squeezed(note.text[found.start..found.end]))
  }

  for name in Name.all {
    open_note(tab, name.text)
    names: List<Text> =
      notes.first_where(note => is_one_of(name.text, note.names()))?.names() else [name.text]
    var expected = List<Text>()
    for source in in_order(notes) {
      links = links_in(source, names)
      if not links.is_empty() { expected.append([source.title] + links) }
    }

    expect shown(tab, ".backlinks :is(h3, mark)") == expected.map(text => squeezed(text))
  }
}

fn run(endings: [Text], steps: [Step]) {
  openings = [
    ("Fog", "[fog] [Bell] [Reef]\n- [X] café in fog, "),
    ("Bell", "- x\n* [Fog]\n- [ ] [[FOG]] [café] fog "),
    ("Café", "- [Fog bell] [灯台] bell\n\t* [x] "),
    ("Fog bell", ""),
  ]
  notes = List.filled_by(4, index => PlainNote {
    title: openings[index].0,
    text: openings[index].1 + endings[index],
  })

  tab = open_with(notes.map(note => (note.title, note.text)))
  tab.set_frame_rate(4)
  var model = Model { notes }
  for step in steps {
    take_step(tab, edit model, step)
    wait(1s)
    expect tab.is_disabled("Undo") == model.past.is_empty()
    expect tab.is_disabled("Redo") == model.future.is_empty()
  }

  read_back(tab, model.notes)
  reload(tab)
  read_back(tab, model.notes)
}

fn draw_text(edit dice: random.Rng) -> Text {
  scraps.text_from(List.filled_by(12, _ => Scrap.all[dice.below(Scrap.all.size)]))
}

fn draw_step(edit dice: random.Rng) -> Step {
  (note, other) = (u8(dice.below(60)), u8(dice.below(60)))
  name = Name.all[dice.below(Name.all.size)]
  keeps = dice.below(2) == 0
  match dice.below(31) {
    0..=3 => :rename(note, name, keeps)
    4..=6 => :merge(note, other, keeps)
    7..=10 => :undo
    11..=12 => :redo
    13..=14 => :link(note)
    15..=16 => :create(name)
    17 => :write(note, "[{name.text}] {draw_text(edit dice)}")
    18 => :delete(note)
    19..=22 => :add_name(note, name)
    23..=24 => :remove_name(note)
    25..=26 => :dismiss(note)
    27..=29 => :tick(note, other)
    else => :reload
  }
}

// A run takes seconds, so these are drawn from a few seeds and not by the test's parameters.
test "after a run of changes, every name, text, box, backlink and suggestion is what the plain rules give" {
  set_time_limit(5m)
  var dice = random.new(each(0..12))
  endings = List.filled_by(4, _ => draw_text(edit dice))
  run(endings, List.filled_by(32, _ => draw_step(edit dice)))
}

test "a chain of renames and merges can be undone, redone and taken another way" {
  set_time_limit(3m)
  keeps = each(false, true)
  chain: List<Step> = [
    :rename(0, :reef, keeps),
    :merge(1, 0, keeps),
    :rename(1, :fog, keeps),
    :merge(0, 2, keeps),
    :link(0),
  ]
  ending: List<Step> = each(
    [],
    [:undo, :undo, :undo, :undo, :undo],
    [:undo, :undo, :undo, :redo],
    [:undo, :undo, :merge(1, 0, keeps), :redo, :reload, :undo],
  )
  run(["", "", "", ""], chain + ending)
}

// A notebook as one file that any editor can open, in which each note begins with "# Title".
import unicode
import ./body { Body }
import ./notebook { Note, Notebook }
import ./title { Title }

// One that has no heading is named after its file.
pub data Section { title: Title, text: Text, has_heading: Bool = true }

pub fn write(notes: [Note]) -> Text {
  notes.map(note => "# {note.title.text}\n\n{escape(note.body.text)}\n\n").join("")
}

// Any text before the first heading becomes a note that's named after the file.
pub fn read_sections(file_name: Str, contents: Str) -> List<Section> {
  var sections: List<Section> = [
    Section { title: title_of_file(file_name), text: "", has_heading: false },
  ]
  for line in contents.replace("\r\n", "\n").replace("\r", "\n").lines() {
    if heading(line) is some(title) {
      sections.push(Section { title, text: "" })
    } else {
      sections[sections.size - 1].text.add("{unescape(line)}\n")
    }
  }

  if sections[0].text.is_blank() { _ = sections.remove(0) }
  sections.map(section => Section { ..section, text: without_margins(section.text) })
}

// The new notes' ids count up from `first_id`.
pub fn add_sections(edit notebook: Notebook, sections: [Section], first_id: Int, now: Moment) {
  spec was = old notebook
  claim every kept, note in was.notes { notebook.notes.get(kept) == note }
  claim if succeeds {
    every section in sections { is_in(section, notebook) }
  }

  // A link to a heading that's new leads to a text that came under that heading.
  claim if succeeds {
    every section in sections {
      if section.has_heading and was.find(section.title) is none {
        leads_to_heading(section.title, sections, notebook)
      }
    }
  }

  // New headings go first, so that a title that's made up can't take one, and its links with it.
  for index, section in sections {
    invariant every id, note in notebook.notes {
      was.notes.get(id) == note or is_as_headed(note, sections)
    }

    invariant every done in sections[..index] {
      if done.has_heading and was.find(done.title) is none {
        leads_to_heading(done.title, sections, notebook)
      }
    }

    if section.has_heading and notebook.find(section.title) is none {
      add_section(edit notebook, section, first_id + index, now)
    }
  }

  // This skips those, since the notebook has them now.
  spec headed = notebook
  for index, section in sections {
    invariant every id, note in headed.notes { notebook.notes.get(id) == note }
    invariant every done in sections[..index] { is_in(done, notebook) }

    add_section(edit notebook, section, first_id + index, now)
  }
}

pub spec fn is_in(section: Section, notebook: Notebook) -> Bool {
  any _, note in notebook.notes { holds(note, section) }
}

pub spec fn leads_to_heading(title: Title, sections: [Section], notebook: Notebook) -> Bool {
  any _, note in notebook.notes { note.title.matches(title) and is_as_headed(note, sections) }
}

pub spec fn is_as_headed(note: Note, sections: [Section]) -> Bool {
  any section in sections {
    section.has_heading and note.title == section.title and note.body.text == section.text
  }
}

// Adds a section as a note, unless the notebook has it already. Nothing is ever overwritten, so a
// different note with the same title gets a number.
pub fn add_section(edit notebook: Notebook, section: Section, id: Int, now: Moment) {
  spec was = old notebook
  claim if fails { was.notes.has(id) and identical(notebook, was) }
  claim every kept, note in was.notes { notebook.notes.get(kept) == note }
  claim every other, _ in notebook.notes { other == id or was.notes.has(other) }

  // All of the section is in the notebook afterward.
  claim if succeeds { is_in(section, notebook) }

  // If its title is free, it gets that title, so that the links to it work.
  claim if succeeds and was.find(section.title) is none {
    notebook.notes.get(id) is some(note) and note.title == section.title and holds(note, section)
  }

  // A note that has this title and text already isn't added again.
  claim if was.find(section.title) is some(holder) and was.notes[holder].body.text == section.text {
    identical(notebook, was)
  }

  var title = copy section.title, number = 1
  while notebook.find(title) is some(holder) {
    invariant title == section.title or title == section.title.numbered(number)
    invariant title == section.title
      or (was.find(section.title) is some(first) and was.notes[first].body.text != section.text)

    if notebook.notes[holder].body.text == section.text { return }

    number += 1
    title = section.title.numbered(number)
  }

  notebook.add(Note { id, title, body: Body(section.text), edited: now })
}

// Says that the note has the section's whole text, and its title, perhaps with a number.
pub spec fn holds(note: Note, section: Section) -> Bool {
  note.body.text == section.text
    and (note.title.matches(section.title)
      or any number: Int { note.title.matches(section.title.numbered(number)) })
}

fn heading(line: Str) -> Title? { Title.typed(try line.strip_prefix("# ")) }

fn title_of_file(name: Str) -> Title {
  stem = name.cut_last('.').0.replace("[", "(").replace("]", ")")
  Title.or_untitled(unicode.trim(stem))
}

fn without_margins(text: Str) -> Str { text.trim_prefix("\n").trim_suffix("\n").trim_suffix("\n") }

// A line of a note that looks like a heading gets a backslash, so that it doesn't begin a new note.
fn escape(text: Str) -> Text {
  text.split('\n')
    .list()
    .map(line => if needs_escape(line) { "\\{line}" } else { "{line}" })
    .join("\n")
}

fn unescape(line: Str) -> Str {
  if needs_escape(line) { line.trim_prefix("\\") } else { line }
}

fn needs_escape(line: Str) -> Bool { line.trim_start_chars(ascii_set("\\")).starts_with("# ") }

// Adds the sections that were read from files to a notebook, and changes no note that's there.
import ./body { Body, is_respelled }
import ./markdown { Section }
import ./notebook { Note, Notebook }
import ./title { Title, are_distinct, together }

part importing_proofs

// The names of the note that a section ends up as, whether that's there already or is to be added.
data Target { title: Title, other_names: List<Title> }

// An import gives every section its target before it adds any, since their links need them all.
type Plan { sections: [Section], targets: List<Target>, first_id: Int }
  claim @targets.size == @sections.size

// Adds each section that the notebook lacks. The new notes' ids count up from `first_id`. Returns
// the number of their other names that were left off.
pub fn add_sections(
  edit notebook: Notebook,
  sections: [Section],
  first_id: Int,
  now: Moment,
) -> Int {
  spec was = old notebook
  claim every kept, note in was.notes { notebook.notes.get(kept) == note }
  claim if fails {
    any index in 0..sections.size { was.notes.has(first_id + index) }
  }

  // Together, these say that repeating an import adds nothing.
  claim if succeeds { has_note_for_each(notebook, sections) }
  claim if has_note_for_each(was, sections) { identical(notebook, was) }

  // A new note is a section that wasn't there, and its links lead where they did in the files.
  claim if succeeds {
    every id, note in notebook.notes {
      was.notes.has(id) or any section in sections {
        not has_note_for(was, section, sections)
          and is_note_for(note, section, sections)
          and keeps_links(section.body, note.body, sections, notebook)
      }
    }
  }

  // A new note gets its own title if that's free, so the links that were waiting for it work.
  claim if succeeds {
    every section in sections {
      if keeps_its_title(section, sections, was) and not has_note_for(was, section, sections) {
        is_title_of_note_for(section.title, section, sections, notebook)
      }
    }
  }

  // A new note only has other names that are its own in the files.
  claim if succeeds {
    every id, note in notebook.notes {
      was.notes.has(id)
        or every name in note.other_names { is_named_by_right(note, name, sections) }
    }
  }

  // None of those is left off unless the notebook had it already.
  claim if succeeds {
    every name: Title {
      if section_listing(name, sections) is some(owner)
          and not has_note_for(was, sections[owner], sections)
          and was.find(name) is none {
        any _, note in notebook.notes {
          note.is_called(name) and is_note_for(note, sections[owner], sections)
        }
      }
    }
  }

  plan = Plan(sections, notebook, first_id)
  left_off = plan.count_left_off(notebook)
  for index, target in plan.targets {
    invariant every id, note in was.notes { notebook.notes.get(id) == note }
    invariant if has_note_for_each(was, sections) { identical(notebook, was) }
    invariant every done in 0..index { plan.has_arrived(done, notebook) }
    invariant every id, note in notebook.notes {
      from = id - first_id
      was.notes.has(id) or (0 <= from < index and plan.is_added_for(note, from, was))
    }

    proof is_there_or_free(plan, index, was, notebook)
    if notebook.find(target.title) is not none { continue }
    note = Note {
      id: first_id + index,
      title: target.title,
      other_names: target.other_names,
      body: plan.relinked(sections[index].body),
      edited: now,
    }

    proof is_note_for_its_section(plan, note, index, was)
    notebook.add(note)
  }

  proof all_have_arrived(plan, was, notebook)
  left_off
}

// Says that the note is the section, exactly or but for what an import does to a title and to
// links. A note that's the files' Fog (2) isn't their Fog as well, even if those two read alike.
pub spec fn is_note_for(note: Note, section: Section, sections: [Section]) -> Bool {
  is_spoken_for = any other in sections {
    note.title.matches(other.title) and is_rewritten(other.body, note.body, sections)
  }

  is_rewritten(section.body, note.body, sections)
    and (note.title.matches(section.title)
      or (note.title.stem == section.title.folded and not is_spoken_for))
}

pub spec fn is_rewritten(was: Body, now: Body, sections: [Section]) -> Bool {
  now.tail == was.tail and now.links.size == was.links.size and every index, link in was.links {
    written = now.links[index]
    is_respelled(link, written) and may_be_written(link.title, written.title, sections)
  }
}

// An import only rewrites a link to one of its own notes, so any other difference is the writer's.
// It puts a number on that note's title, or the title in place of another name.
pub spec fn may_be_written(link: Title, written: Title, sections: [Section]) -> Bool {
  written == link
    or (section_named(link, sections) is some(meant) and {
      title = sections[meant].title
      written.stem == title.folded or (written.matches(title) and not link.matches(title))
    })
}

pub spec fn is_named_by_right(note: Note, name: Title, sections: [Section]) -> Bool {
  section_listing(name, sections) is some(owner) and is_note_for(note, sections[owner], sections)
}

pub spec fn has_note_for_each(notebook: Notebook, sections: [Section]) -> Bool {
  every section in sections { has_note_for(notebook, section, sections) }
}

pub spec fn has_note_for(notebook: Notebook, section: Section, sections: [Section]) -> Bool {
  any _, note in notebook.notes { is_note_for(note, section, sections) }
}

pub spec fn keeps_its_title(section: Section, sections: [Section], notebook: Notebook) -> Bool {
  notebook.find(section.title) is none
    and section_titled(section.title, sections) is some(meant)
    and sections[meant] == section
}

pub spec fn is_title_of_note_for(
  title: Title,
  section: Section,
  sections: [Section],
  notebook: Notebook,
) -> Bool {
  any _, note in notebook.notes { note.title == title and is_note_for(note, section, sections) }
}

// Says that each link that led to a section leads to a note for it. It's only rewritten if that
// note lacks its name, and then just as the note's title is spelled.
pub spec fn keeps_links(was: Body, now: Body, sections: [Section], notebook: Notebook) -> Bool {
  now.links.size == was.links.size and every index, link in was.links {
    written = now.links[index].title
    if section_named(link.title, sections) is some(meant) {
      any _, target in notebook.notes {
        is_note_for(target, sections[meant], sections)
          and written == if target.is_called(link.title) { link.title } else { target.title }
      }
    } else {
      written == link.title
    }
  }
}

// The section that a link leads to in the files themselves.
pub fn section_named(link: Title, sections: [Section]) -> Size? {
  claim result == (section_titled(link, sections) else section_listing(link, sections))

  section_titled(link, sections)
    else sections.find_where(section => link.is_among(section.other_names))
}

// An other name belongs to the first section that lists it, unless it's a section's title.
pub fn section_listing(name: Title, sections: [Section]) -> Size? {
  spec is_a_title = any section in sections { section.title.matches(name) }
  claim if result is some(index) {
    not is_a_title
      and index < sections.size
      and name.is_among(sections[index].other_names)
      and every earlier in 0..index { not name.is_among(sections[earlier].other_names) }
  } else {
    is_a_title or every section in sections { not name.is_among(section.other_names) }
  }

  if section_titled(name, sections) is not none { return none }
  sections.find_where(section => name.is_among(section.other_names))
}

pub fn section_titled(link: Title, sections: [Section]) -> Size? {
  claim if result is some(index) {
    index < sections.size and sections[index].title.matches(link)
  } else {
    every section in sections { not section.title.matches(link) }
  }

  // A heading outranks a file's name, and among equals the first one wins.
  claim if result is some(index) {
    every at, rival in sections {
      if rival.title.matches(link) {
        if rival.has_heading == sections[index].has_heading {
          index <= at
        } else {
          not rival.has_heading
        }
      }
    }
  }

  sections.find_where(section => section.has_heading and section.title.matches(link))
    else sections.find_where(section => section.title.matches(link))
}

// These two work out `is_note_for` and `is_rewritten` in their own way, so that one slip can't
// change both the import and what's claimed of it.
fn is_copy(note: Note, section: Section, sections: [Section]) -> Bool {
  claim result == is_note_for(note, section, sections)

  if note.title.matches(section.title) {
    return has_same_text_but_for_links(note, section, sections)
  }

  note.title.stem == section.title.folded
    and has_same_text_but_for_links(note, section, sections)
    and not sections.any(
      it => note.title.matches(it.title) and has_same_text_but_for_links(note, it, sections)
    )
}

fn has_same_text_but_for_links(note: Note, section: Section, sections: [Section]) -> Bool {
  claim result == is_rewritten(section.body, note.body, sections)

  if note.body.tail != section.body.tail or note.body.links.size != section.body.links.size {
    return false
  }

  for index, link in section.body.links {
    written = note.body.links[index]
    if written == link { continue }
    if written != link.retitled(written.title) { return false }
    title = sections[section_named(link.title, sections) else return false].title
    is_retitled = written.title.matches(title) and not link.title.matches(title)
    if written.title.stem != title.folded and not is_retitled { return false }
  }

  true
}

// The titles are chosen first, since sections that share one pool their other names.
fn Plan.new(sections: [Section], notebook: Notebook, first_id: Int) -> Plan {
  from sections

  claim result.sections == sections and result.first_id == first_id and result.suits(notebook)

  titles = titles_for(sections, notebook)
  targets = titles.map(title => Target {
    title,
    other_names: other_names_for(title, sections, titles, notebook),
  })

  Plan { sections, targets, first_id }
}

// The title of each section's note, whether that's there already or has yet to be added.
fn titles_for(sections: [Section], notebook: Notebook) -> List<Title> {
  claim result.size == sections.size and are_titles_for(result, sections, notebook)

  notes = notebook.notes.values()
  var titles = List<Title>()
  for index, section in sections {
    invariant titles.size == index and are_titles_for(titles, sections, notebook)

    if notebook.find(section.title) is some(id) and is_copy(notebook.notes[id], section, sections) {
      titles.push(notebook.notes[id].title)
    } else if notes.first_where(note => is_copy(note, section, sections)) is some(holder) {
      titles.push(holder.title)
    } else {
      titles.push(new_title(sections, notebook, titles))
    }
  }

  titles
}

// Returns the title for the next section, after those that have been `given` theirs.
fn new_title(sections: [Section], notebook: Notebook, given: [Title]) -> Title {
  proved require given.size < sections.size and are_titles_for(given, sections, notebook)
  proved require not has_note_for(notebook, sections[given.size], sections)
  claim is_new_title(result, sections[given.size], sections, notebook)
  claim is_only_shared_by_twins(result, sections[given.size], sections, given)

  section = sections[given.size]
  meant = sections[section_titled(section.title, sections) else panic("a section has this title")]
  if notebook.find(section.title) is none and are_twins(meant, section) { return meant.title }
  if sections[..given.size].find_where(other => are_twins(other, section)) is some(twin) {
    return given[twin]
  }

  // This passes over the files' own names too, since their notes may be still to come.
  var number = 2
  loop {
    title = section.title.numbered(number)
    is_taken = notebook.find(title) is not none
      or given.any(other => other.matches(title))
      or section_named(title, sections) is not none
    if not is_taken { return title }
    number += 1
  }
}

// A note that the files have twice is only added once.
fn are_twins(a: Section, b: Section) -> Bool { a.title.matches(b.title) and a.body == b.body }

// The other names of the note that has this title once the import is done. One that's there already
// gains none, and twins pool theirs.
fn other_names_for(
  title: Title,
  sections: [Section],
  titles: [Title],
  notebook: Notebook,
) -> List<Title> {
  require titles.size == sections.size
  claim are_names_for(result, title, sections, titles, notebook)

  if notebook.find(title) is some(id) { return notebook.notes[id].other_names }

  var names = List<Title>()
  for index, _ in sections {
    invariant are_distinct(names) and every name: Title {
      name.is_among(names)
        == (is_name_for(name, title, sections, titles, notebook)
          and section_listing(name, sections) is some(owner)
          and owner < index)
    }

    if titles[index].matches(title) {
      names = together(names, free_names_of(index, sections, notebook))
    }
  }

  names
}

// The other names that are this section's in the files, and that no note in the notebook has.
fn free_names_of(index: Size, sections: [Section], notebook: Notebook) -> List<Title> {
  proved require index < sections.size
  claim are_distinct(result) and every name: Title {
    name.is_among(result)
      == (section_listing(name, sections) == index and notebook.find(name) is none)
  }

  listed = sections[index].other_names
  var names = List<Title>()
  for done, next in listed {
    invariant are_distinct(names) and every name: Title {
      name.is_among(names)
        == (name.is_among(listed[..done])
          and section_listing(name, sections) == index
          and notebook.find(name) is none)
    }

    if next.is_among(names) or section_listing(next, sections) != index { continue }
    if notebook.find(next) is none { names.push(next) }
  }

  names
}

// Counts each name that a new note lists and doesn't get, unless that's its own title in the files.
fn Plan.count_left_off(self, notebook: Notebook) -> Int {
  var left_off = Set<(Text, Text)>()
  for index, section in @sections {
    target = @targets[index]
    for name in section.other_names {
      if name.is_among(target.other_names) or name.matches(section.title) { continue }
      if notebook.find(target.title) is none {
        _ = left_off.add((target.title.folded, name.folded))
      }
    }
  }

  left_off.size
}

// A section's text, with its links leading to the targets.
fn Plan.relinked(self, body: Body) -> Body {
  proved require every index, target in @targets {
    title = @sections[index].title
    target.title.matches(title) or target.title.stem == title.folded
  }

  claim is_rewritten(body, result, @sections) and @is_relinked(body, result)

  body.retitled(body.links.map(link => @link_for(link.title)))
}

fn Plan.link_for(self, link: Title) -> Title {
  target = @targets[section_named(link, @sections) else return link]
  if target.title.matches(link) or link.is_among(target.other_names) { link } else { target.title }
}

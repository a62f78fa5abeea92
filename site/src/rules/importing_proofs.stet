// What the steps of an import promise one another, which the claims of `add_sections` rest on.
part of importing

// Says that each title suits its section, and that new notes only share one if they're twins.
spec fn are_titles_for(titles: [Title], sections: [Section], notebook: Notebook) -> Bool {
  titles.size <= sections.size and every index, title in titles {
    section = sections[index]
    if has_note_for(notebook, section, sections) {
      is_title_of_note_for(title, section, sections, notebook)
    } else {
      is_new_title(title, section, sections, notebook)
        and is_only_shared_by_twins(title, section, sections, titles)
    }
  }
}

spec fn is_new_title(
  title: Title,
  section: Section,
  sections: [Section],
  notebook: Notebook,
) -> Bool {
  notebook.find(title) is none
    and (title == section.title or not keeps_its_title(section, sections, notebook))
    and section_listing(title, sections) is none
    and if section_titled(title, sections) is some(meant) {
      title == sections[meant].title and are_twins(sections[meant], section)
    } else {
      title.stem == section.title.folded
    }
}

spec fn is_only_shared_by_twins(
  title: Title,
  section: Section,
  sections: [Section],
  titles: [Title],
) -> Bool {
  require titles.size <= sections.size

  every index, other in titles {
    if other.matches(title) { other == title and are_twins(sections[index], section) }
  }
}

// Says that these are the other names of the note with this title, whether it's old or new.
spec fn are_names_for(
  names: [Title],
  title: Title,
  sections: [Section],
  titles: [Title],
  notebook: Notebook,
) -> Bool {
  require titles.size == sections.size

  if notebook.find(title) is some(id) { return names == notebook.notes[id].other_names }
  are_distinct(names) and every name: Title {
    name.is_among(names) == is_name_for(name, title, sections, titles, notebook)
  }
}

spec fn is_name_for(
  name: Title,
  title: Title,
  sections: [Section],
  titles: [Title],
  notebook: Notebook,
) -> Bool {
  require titles.size == sections.size

  section_listing(name, sections) is some(owner)
    and titles[owner].matches(title)
    and notebook.find(name) is none
}

spec fn follows_titles(
  was: Body,
  now: Body,
  sections: [Section],
  titles: [Title],
  names: [List<Title>],
) -> Bool {
  now.links.size == was.links.size and every index, link in was.links {
    now.links[index].title == link_for(link.title, sections, titles, names)
  }
}

// Says that `titles` and `names` have the title and the other names of each section's note.
spec fn is_plan(sections: [Section], titles: [Title], names: [List<Title>], was: Notebook) -> Bool {
  titles.size == sections.size
    and names.size == sections.size
    and (every a, title in titles {
      every b, other in titles { title != other or names[a] == names[b] }
    })
    and are_titles_for(titles, sections, was)
    and every index, title in titles { are_names_for(names[index], title, sections, titles, was) }
}

// Says that the notebook has the section's note, as it was planned.
spec fn has_arrived(
  index: Int,
  sections: [Section],
  titles: [Title],
  names: [List<Title>],
  notebook: Notebook,
) -> Bool {
  any _, note in notebook.notes {
    note.title == titles[index]
      and note.other_names == names[index]
      and is_note_for(note, sections[index], sections)
  }
}

// Says that the note was made for that section, as it was planned.
spec fn comes_from(
  note: Note,
  index: Int,
  sections: [Section],
  titles: [Title],
  names: [List<Title>],
  was: Notebook,
) -> Bool {
  not has_note_for(was, sections[index], sections)
    and is_note_for(note, sections[index], sections)
    and note.title == titles[index]
    and note.other_names == names[index]
    and follows_titles(sections[index].body, note.body, sections, titles, names)
}

// Says that the notebook has its old notes, and otherwise just notes that were planned.
spec fn follows_plan(
  notebook: Notebook,
  sections: [Section],
  titles: [Title],
  names: [List<Title>],
  was: Notebook,
  first_id: Int,
) -> Bool {
  (every id, note in was.notes { notebook.notes.get(id) == note })
    and every id, note in notebook.notes {
      from = id - first_id
      was.notes.has(id)
        or (0 <= from < sections.size and comes_from(note, from, sections, titles, names, was))
    }
}

// A section that's there already is planned as that note.
proof fn is_planned_as_it_is(
  index: Size,
  sections: [Section],
  titles: [Title],
  names: [List<Title>],
  was: Notebook,
) {
  require is_plan(sections, titles, names, was) and index < sections.size
  claim has_note_for(was, sections[index], sections) == (was.find(titles[index]) is not none)
  claim if was.find(titles[index]) is some(id) {
    was.notes[id].title == titles[index]
      and was.notes[id].other_names == names[index]
      and is_note_for(was.notes[id], sections[index], sections)
  }
}

// A new note's other names are free, and aren't any new note's title.
proof fn has_free_names(
  index: Size,
  sections: [Section],
  titles: [Title],
  names: [List<Title>],
  was: Notebook,
) {
  require is_plan(sections, titles, names, was) and index < sections.size
  require not has_note_for(was, sections[index], sections)
  claim is_new_title(titles[index], sections[index], sections, was)
  claim are_distinct(names[index]) and not titles[index].is_among(names[index])
  claim every name: Title {
    name.is_among(names[index]) == is_name_for(name, titles[index], sections, titles, was)
  }
}

// Two sections' new notes only share a name if they're one note.
proof fn are_one_or_apart(
  note: Note,
  from: Size,
  index: Size,
  sections: [Section],
  titles: [Title],
  names: [List<Title>],
  was: Notebook,
) {
  require is_plan(sections, titles, names, was) and index < sections.size and from < sections.size
  require comes_from(note, from, sections, titles, names, was)
    and not has_note_for(was, sections[index], sections)
  claim if note.title.matches(titles[index]) {
    note.title == titles[index]
      and note.other_names == names[index]
      and is_note_for(note, sections[index], sections)
  } else {
    every name: Title {
      not (note.is_called(name) and (titles[index].matches(name) or name.is_among(names[index])))
    }
  }
}

// Either the notebook has the section's note by now, or it has none of that note's names.
proof fn is_there_or_free(
  index: Size,
  sections: [Section],
  titles: [Title],
  names: [List<Title>],
  was: Notebook,
  notebook: Notebook,
  first_id: Int,
) {
  require is_plan(sections, titles, names, was) and index < sections.size
  require follows_plan(notebook, sections, titles, names, was, first_id)
  claim if notebook.find(titles[index]) is none {
    not has_note_for(was, sections[index], sections)
      and are_distinct(names[index])
      and not titles[index].is_among(names[index])
      and every name: Title {
        not name.is_among(names[index]) or notebook.find(name) is none
      }
  } else {
    has_arrived(index, sections, titles, names, notebook)
  }

  is_planned_as_it_is(index, sections, titles, names, was)
  if has_note_for(was, sections[index], sections) { return }
  has_free_names(index, sections, titles, names, was)
  prove every id, note in notebook.notes {
    if not was.notes.has(id) {
      if note.title.matches(titles[index]) {
        note.title == titles[index]
          and note.other_names == names[index]
          and is_note_for(note, sections[index], sections)
      } else {
        every name: Title {
          not (note.is_called(name)
            and (titles[index].matches(name) or name.is_among(names[index])))
        }
      }
    }
  } by {
    are_one_or_apart(note, id - first_id, index, sections, titles, names, was)
  }
}

proof fn is_note_for_its_section(
  note: Note,
  index: Size,
  sections: [Section],
  titles: [Title],
  was: Notebook,
) {
  require titles.size == sections.size
    and index < sections.size
    and are_titles_for(titles, sections, was)
  require not has_note_for(was, sections[index], sections)
  require note.title == titles[index] and is_rewritten(sections[index].body, note.body, sections)
  claim is_note_for(note, sections[index], sections)
}

proof fn links_follow_notes(
  note: Note,
  from: Size,
  sections: [Section],
  titles: [Title],
  names: [List<Title>],
  notebook: Notebook,
) {
  require titles.size == sections.size and names.size == sections.size and from < sections.size
  require every index in 0..sections.size { has_arrived(index, sections, titles, names, notebook) }
  require follows_titles(sections[from].body, note.body, sections, titles, names)
  claim keeps_links(sections[from].body, note.body, sections, notebook)
}

proof fn has_its_own_names(
  note: Note,
  from: Size,
  sections: [Section],
  titles: [Title],
  names: [List<Title>],
  was: Notebook,
) {
  require is_plan(sections, titles, names, was) and from < sections.size
  require comes_from(note, from, sections, titles, names, was)
  claim every name in note.other_names { is_named_by_right(note, name, sections) }

  has_free_names(from, sections, titles, names, was)
}

proof fn all_have_arrived(
  sections: [Section],
  titles: [Title],
  names: [List<Title>],
  was: Notebook,
  notebook: Notebook,
  first_id: Int,
) {
  require is_plan(sections, titles, names, was)
  require follows_plan(notebook, sections, titles, names, was, first_id)
  require every index in 0..sections.size { has_arrived(index, sections, titles, names, notebook) }
  claim every id, note in notebook.notes {
    if not was.notes.has(id) {
      keeps_links(sections[id - first_id].body, note.body, sections, notebook)
    }
  } by {
    links_follow_notes(note, id - first_id, sections, titles, names, notebook)
  }

  claim every id, note in notebook.notes {
    if not was.notes.has(id) {
      every name in note.other_names { is_named_by_right(note, name, sections) }
    }
  } by {
    has_its_own_names(note, id - first_id, sections, titles, names, was)
  }

  claim every name: Title {
    if section_listing(name, sections) is some(owner)
        and not has_note_for(was, sections[owner], sections)
        and was.find(name) is none {
      any _, note in notebook.notes {
        note.is_called(name) and is_note_for(note, sections[owner], sections)
      }
    }
  } by {
    if section_listing(name, sections) is some(owner) {
      has_free_names(owner, sections, titles, names, was)
    }
  }
}

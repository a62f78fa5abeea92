// What the steps of an import promise one another, which the claims of `add_sections` rest on.
part of importing

// Says that each title suits its section, and that new notes only share one if they're twins.
spec fn are_titles_for(titles: [Title], sections: [Section], notebook: Notebook) -> Bool {
  titles.size <= sections.size and every index, title in titles {
    section = sections[index]
    if has_note_for(notebook, section, sections) {
      is_title_of_note_for(title, section, sections, notebook)
    } else {
      is_new_title(title, section, sections, notebook)
        and is_only_shared_by_twins(title, section, sections, titles)
    }
  }
}

spec fn is_new_title(
  title: Title,
  section: Section,
  sections: [Section],
  notebook: Notebook,
) -> Bool {
  notebook.find(title) is none
    and (title == section.title or not keeps_its_title(section, sections, notebook))
    and section_listing(title, sections) is none
    and if section_titled(title, sections) is some(meant) {
      title == sections[meant].title and are_twins(sections[meant], section)
    } else {
      title.stem == section.title.folded
    }
}

spec fn is_only_shared_by_twins(
  title: Title,
  section: Section,
  sections: [Section],
  titles: [Title],
) -> Bool {
  require titles.size <= sections.size

  every index, other in titles {
    if other.matches(title) { other == title and are_twins(sections[index], section) }
  }
}

// Says that these are the other names of the note with this title, whether it's old or new.
spec fn are_names_for(
  names: [Title],
  title: Title,
  sections: [Section],
  titles: [Title],
  notebook: Notebook,
) -> Bool {
  require titles.size == sections.size

  if notebook.find(title) is some(id) { return names == notebook.notes[id].other_names }
  are_distinct(names) and every name: Title {
    name.is_among(names) == is_name_for(name, title, sections, titles, notebook)
  }
}

spec fn is_name_for(
  name: Title,
  title: Title,
  sections: [Section],
  titles: [Title],
  notebook: Notebook,
) -> Bool {
  require titles.size == sections.size

  section_listing(name, sections) is some(owner)
    and titles[owner].matches(title)
    and notebook.find(name) is none
}

spec fn Plan.titles(self) -> [Title] { @targets.map(target => target.title) }

// Says that each target has the right title and other names for an import into this notebook.
spec fn Plan.suits(self, was: Notebook) -> Bool {
  (every target in @targets {
    every other in @targets { target.title != other.title or target == other }
  })
    and are_titles_for(@titles(), @sections, was)
    and every target in @targets {
      are_names_for(target.other_names, target.title, @sections, @titles(), was)
    }
}

spec fn Plan.is_relinked(self, was: Body, now: Body) -> Bool {
  now.links.size == was.links.size
    and every index, link in was.links { now.links[index].title == @link_for(link.title) }
}

// Says that this is the note for that section, and has its target's names.
spec fn Plan.is_target(self, note: Note, index: Int) -> Bool {
  note.title == @targets[index].title
    and note.other_names == @targets[index].other_names
    and is_note_for(note, @sections[index], @sections)
}

spec fn Plan.has_arrived(self, index: Int, notebook: Notebook) -> Bool {
  any _, note in notebook.notes { @is_target(note, index) }
}

// Says that the notebook lacked that section, and this note was made for it.
spec fn Plan.is_added_for(self, note: Note, index: Int, was: Notebook) -> Bool {
  not has_note_for(was, @sections[index], @sections)
    and @is_target(note, index)
    and @is_relinked(@sections[index].body, note.body)
}

// Says that the notebook has its old notes, and otherwise just notes that were planned.
spec fn Plan.accounts_for(self, notebook: Notebook, was: Notebook) -> Bool {
  (every id, note in was.notes { notebook.notes.get(id) == note })
    and every id, note in notebook.notes {
      from = id - @first_id
      was.notes.has(id) or (0 <= from < @sections.size and @is_added_for(note, from, was))
    }
}

// Says that the note is that section's target, or else has none of the target's names.
spec fn Plan.is_target_or_apart(self, note: Note, index: Int) -> Bool {
  target = @targets[index]
  if note.title.matches(target.title) { return @is_target(note, index) }
  every name: Title {
    not (note.is_called(name) and (target.title.matches(name) or name.is_among(target.other_names)))
  }
}

// A section that's there already is planned as that note.
proof fn is_planned_as_it_is(plan: Plan, index: Size, was: Notebook) {
  require plan.suits(was) and index < plan.sections.size

  spec holder = was.find(plan.targets[index].title)
  claim has_note_for(was, plan.sections[index], plan.sections) == (holder is not none)
  claim if holder is some(id) { plan.is_target(was.notes[id], index) }
}

// A new note's other names are free, and aren't any new note's title.
proof fn has_free_names(plan: Plan, index: Size, was: Notebook) {
  require plan.suits(was) and index < plan.sections.size
  require not has_note_for(was, plan.sections[index], plan.sections)

  spec target = plan.targets[index]
  claim is_new_title(target.title, plan.sections[index], plan.sections, was)
  claim are_distinct(target.other_names) and not target.title.is_among(target.other_names)
  claim every name: Title {
    name.is_among(target.other_names)
      == is_name_for(name, target.title, plan.sections, plan.titles(), was)
  }
}

// Two sections' new notes only share a name if they're one note.
proof fn are_one_or_apart(plan: Plan, note: Note, from: Size, index: Size, was: Notebook) {
  require plan.suits(was) and index < plan.sections.size and from < plan.sections.size
  require plan.is_added_for(note, from, was)
  require not has_note_for(was, plan.sections[index], plan.sections)
  claim plan.is_target_or_apart(note, index)
}

// Either the notebook has the section's note by now, or it has none of that note's names.
proof fn is_there_or_free(plan: Plan, index: Size, was: Notebook, notebook: Notebook) {
  require plan.suits(was) and index < plan.sections.size and plan.accounts_for(notebook, was)

  spec target = plan.targets[index]
  claim if notebook.find(target.title) is none {
    not has_note_for(was, plan.sections[index], plan.sections)
      and are_distinct(target.other_names)
      and not target.title.is_among(target.other_names)
      and every name: Title {
        not name.is_among(target.other_names) or notebook.find(name) is none
      }
  } else {
    plan.has_arrived(index, notebook)
  }

  is_planned_as_it_is(plan, index, was)
  if has_note_for(was, plan.sections[index], plan.sections) { return }
  has_free_names(plan, index, was)
  prove every id, note in notebook.notes {
    if not was.notes.has(id) { plan.is_target_or_apart(note, index) }
  } by {
    are_one_or_apart(plan, note, id - plan.first_id, index, was)
  }
}

proof fn is_note_for_its_section(plan: Plan, note: Note, index: Size, was: Notebook) {
  require plan.suits(was) and index < plan.sections.size
  require not has_note_for(was, plan.sections[index], plan.sections)
  require note.title == plan.targets[index].title
  require is_rewritten(plan.sections[index].body, note.body, plan.sections)
  claim is_note_for(note, plan.sections[index], plan.sections)
}

proof fn links_follow_notes(plan: Plan, note: Note, from: Size, notebook: Notebook) {
  require from < plan.sections.size
  require every index in 0..plan.sections.size { plan.has_arrived(index, notebook) }
  require plan.is_relinked(plan.sections[from].body, note.body)
  claim keeps_links(plan.sections[from].body, note.body, plan.sections, notebook)
}

proof fn has_its_own_names(plan: Plan, note: Note, from: Size, was: Notebook) {
  require plan.suits(was) and from < plan.sections.size and plan.is_added_for(note, from, was)
  claim every name in note.other_names { is_named_by_right(note, name, plan.sections) }

  has_free_names(plan, from, was)
}

proof fn all_have_arrived(plan: Plan, was: Notebook, notebook: Notebook) {
  require plan.suits(was) and plan.accounts_for(notebook, was)
  require every index in 0..plan.sections.size { plan.has_arrived(index, notebook) }

  spec sections = plan.sections
  claim every id, note in notebook.notes {
    if not was.notes.has(id) {
      keeps_links(sections[id - plan.first_id].body, note.body, sections, notebook)
    }
  } by {
    links_follow_notes(plan, note, id - plan.first_id, notebook)
  }

  claim every id, note in notebook.notes {
    if not was.notes.has(id) {
      every name in note.other_names { is_named_by_right(note, name, sections) }
    }
  } by {
    has_its_own_names(plan, note, id - plan.first_id, was)
  }

  claim every name: Title {
    if section_listing(name, sections) is some(owner)
        and not has_note_for(was, sections[owner], sections)
        and was.find(name) is none {
      any _, note in notebook.notes {
        note.is_called(name) and is_note_for(note, sections[owner], sections)
      }
    }
  }
}

// What the steps of an import promise one another, which the claims of `add_sections` rest on.
part of markdown

// Says that each title suits its section, and that new notes only share one if they're twins.
spec fn are_titles_for(titles: [Title], sections: [Section], notebook: Notebook) -> Bool {
  titles.size <= sections.size and every index, title in titles {
    section = sections[index]
    if is_in(section, sections, notebook) {
      is_under(title, section, sections, notebook)
    } else {
      is_new_title(title, section, sections, notebook)
        and is_only_shared_by_twins(title, section, sections, titles)
    }
  }
}

spec fn is_new_title(
  title: Title,
  section: Section,
  sections: [Section],
  notebook: Notebook,
) -> Bool {
  notebook.find(title) is none
    and (title == section.title or not keeps_its_title(section, sections, notebook))
    and if section_named(title, sections) is some(meant) {
      title == sections[meant].title and are_twins(sections[meant], section)
    } else {
      title.stem == section.title.folded
    }
}

spec fn is_only_shared_by_twins(
  title: Title,
  section: Section,
  sections: [Section],
  titles: [Title],
) -> Bool {
  require titles.size <= sections.size

  every index, other in titles {
    if other.matches(title) { other == title and are_twins(sections[index], section) }
  }
}

// Says that these are the other names of the note with this title, whether it's old or new.
spec fn are_names_for(
  names: [Title],
  title: Title,
  sections: [Section],
  titles: [Title],
  notebook: Notebook,
) -> Bool {
  require titles.size == sections.size

  if notebook.find(title) is some(id) { return names == notebook.notes[id].other_names }
  names.all_distinct(name => name.folded) and every name: Title {
    name.is_among(names) == is_name_for(name, title, sections, titles, notebook)
  }
}

spec fn is_name_for(
  name: Title,
  title: Title,
  sections: [Section],
  titles: [Title],
  notebook: Notebook,
) -> Bool {
  require titles.size == sections.size

  section_listing(name, sections) is some(owner)
    and titles[owner].matches(title)
    and notebook.find(name) is none
}

spec fn follows_titles(
  was: Body,
  now: Body,
  sections: [Section],
  titles: [Title],
  names: [List<Title>],
) -> Bool {
  now.links.size == was.links.size and every index, link in was.links {
    now.links[index].title == link_for(link.title, sections, titles, names)
  }
}

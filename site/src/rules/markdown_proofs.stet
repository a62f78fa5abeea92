// What the steps of an import promise one another, which the claims of `add_sections` rest on.
part of markdown

// Says that each title suits its section, and that new notes only share one if they're twins.
spec fn are_titles_for(titles: [Title], sections: [Section], notebook: Notebook) -> Bool {
  titles.size <= sections.size and every index, title in titles {
    section = sections[index]
    if is_in(section, sections, notebook) {
      is_under(title, section, sections, notebook)
    } else {
      is_new_title(title, section, sections, notebook)
        and is_only_shared_by_twins(title, section, sections, titles)
    }
  }
}

spec fn is_new_title(
  title: Title,
  section: Section,
  sections: [Section],
  notebook: Notebook,
) -> Bool {
  notebook.find(title) is none
    and (title == section.title or not keeps_its_title(section, sections, notebook))
    and if section_titled(title, sections) is some(meant) {
      title == sections[meant].title and are_twins(sections[meant], section)
    } else {
      title.stem == section.title.folded
    }
}

spec fn is_only_shared_by_twins(
  title: Title,
  section: Section,
  sections: [Section],
  titles: [Title],
) -> Bool {
  require titles.size <= sections.size

  every index, other in titles {
    if other.matches(title) { other == title and are_twins(sections[index], section) }
  }
}

spec fn follows_titles(was: Body, now: Body, sections: [Section], titles: [Title]) -> Bool {
  now.links.size == was.links.size and every index, link in was.links {
    now.links[index].title == link_for(link.title, sections, titles)
  }
}

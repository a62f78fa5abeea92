// Backlinks are worked out from the links whenever they're needed, so they can't go stale.
import ./body { Link }
import ./notebook { Note, Notebook }
import ./title { Title }

// Names one link, by the note that it's in and its position among that note's links.
pub data Backlink { source: Int, link: Size }

pub spec fn cites(note: Note, link: Size, title: Title) -> Bool {
  link < note.body.links.size and note.body.links[link].title.matches(title)
}

pub spec fn links_to(notebook: Notebook, backlink: Backlink, title: Title) -> Bool {
  notebook.notes.get(backlink.source) is some(note) and cites(note, backlink.link, title)
}

pub spec fn once_if(condition: Bool) -> Int {
  if condition { 1 } else { 0 }
}

pub fn backlinks(notebook: Notebook, title: Title) -> List<Backlink> {
  // Every link to the title has exactly one backlink, and there are no others.
  claim every backlink: Backlink {
    result.count_of(backlink) == once_if(links_to(notebook, backlink, title))
  }

  var found = List<Backlink>()
  for _, note in notebook.notes {
    invariant every backlink: Backlink {
      found.count_of(backlink)
        == once_if(links_to(notebook, backlink, title) and not _rest.has(backlink.source))
    }

    found.append(backlinks_from(note, title))
  }

  found
}

fn backlinks_from(note: Note, title: Title) -> List<Backlink> {
  claim every backlink: Backlink {
    result.count_of(backlink)
      == once_if(backlink.source == note.id and cites(note, backlink.link, title))
  }

  var found = List<Backlink>()
  for index, link in note.body.links {
    invariant every backlink: Backlink {
      found.count_of(backlink) == once_if(
        backlink.source == note.id and backlink.link < index and cites(note, backlink.link, title)
      )
    }

    if link.title.matches(title) { found.push(Backlink { source: note.id, link: index }) }
  }

  found
}

// Across the whole notebook, a link's backlink is on the note that it leads to, and on no other.
pub proof fn only_on_its_target(notebook: Notebook, backlink: Backlink, link: Link, id: Int) {
  require notebook.notes.has(backlink.source) and notebook.notes.has(id)
  require notebook.notes[backlink.source].body.links.get(backlink.link) == link
  claim backlinks(notebook, notebook.notes[id].title).count_of(backlink)
    == once_if(notebook.find(link.title) == id)
}

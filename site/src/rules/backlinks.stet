// Backlinks are worked out from the links whenever they're needed, so they can't go stale.
import ./body { Link }
import ./notebook { Note, Notebook }
import ./title { Title }

// Names one link, by the note that it's in and its position among that note's links.
pub data Backlink { source: Int, link: Size }

pub spec fn cites(note: Note, link: Size, names: [Title]) -> Bool {
  link < note.body.links.size and note.body.links[link].title.is_among(names)
}

pub spec fn links_to(notebook: Notebook, backlink: Backlink, names: [Title]) -> Bool {
  notebook.notes.get(backlink.source) is some(note) and cites(note, backlink.link, names)
}

pub spec fn once_if(condition: Bool) -> Int {
  if condition { 1 } else { 0 }
}

pub fn backlinks(notebook: Notebook, names: [Title]) -> List<Backlink> {
  // Every link by one of the names has exactly one backlink, and there are no others.
  claim every backlink: Backlink {
    result.count_of(backlink) == once_if(links_to(notebook, backlink, names))
  }

  var found = List<Backlink>()
  for _, note in notebook.notes {
    invariant every backlink: Backlink {
      found.count_of(backlink)
        == once_if(links_to(notebook, backlink, names) and not _rest.has(backlink.source))
    }

    found.append(backlinks_from(note, names))
  }

  found
}

fn backlinks_from(note: Note, names: [Title]) -> List<Backlink> {
  claim every backlink: Backlink {
    result.count_of(backlink)
      == once_if(backlink.source == note.id and cites(note, backlink.link, names))
  }

  var found = List<Backlink>()
  for index, link in note.body.links {
    invariant every backlink: Backlink {
      found.count_of(backlink) == once_if(
        backlink.source == note.id and backlink.link < index and cites(note, backlink.link, names)
      )
    }

    if link.title.is_among(names) { found.push(Backlink { source: note.id, link: index }) }
  }

  found
}

// Across the whole notebook, a link's backlink is on the note that it leads to, and on no other,
// whichever name it uses.
pub proof fn only_on_its_target(notebook: Notebook, backlink: Backlink, link: Link, id: Int) {
  require notebook.notes.has(backlink.source) and notebook.notes.has(id)
  require notebook.notes[backlink.source].body.links.get(backlink.link) == link
  claim backlinks(notebook, notebook.notes[id].names()).count_of(backlink)
    == once_if(notebook.find(link.title) == id)
}

// Which note has each name. This gives the answers of `Notebook.find` without a search, for when
// there are many links to follow.
import ./notebook { Notebook }
import ./title { Title }

pub type Holders { ids: Map<Text, Int> }

pub fn Holders.new(notebook: Notebook) -> Holders {
  claim every name: Title { result.find(name) == notebook.find(name) }

  var ids = Map<Text, Int>()
  for id, note in notebook.notes {
    invariant every name: Title {
      if ids.get(name.folded) is some(holder) {
        notebook.notes.has(holder) and notebook.notes[holder].is_called(name)
      } else {
        every other, done in notebook.notes { _rest.has(other) or not done.is_called(name) }
      }
    }

    ids[note.title.folded] = id
    spec before = ids
    for count, next in note.other_names {
      invariant every name: Title {
        ids.get(name.folded)
          == if name.is_among(note.other_names[..count]) { id } else { before.get(name.folded) }
      }

      ids[next.folded] = id
    }
  }

  Holders { ids }
}

pub fn Holders.find(self, name: Title) -> Int? { @ids.get(name.folded) }

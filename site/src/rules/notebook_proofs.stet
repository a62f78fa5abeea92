// The lemmas that a merge's claims about links rest on.
part of notebook

// Says that `whole` is `was` once the two notes are one, and before any link is rewritten.
spec fn is_joined(
  was: Notebook,
  whole: Notebook,
  from: Int,
  into: Int,
  keeps_old_title: Bool,
) -> Bool {
  from != into
    and was.notes.has(from)
    and was.notes.has(into)
    and whole.notes.has(into)
    and (every id: Int { whole.notes.has(id) == (was.notes.has(id) and id != from) })
    and (every id, note in whole.notes {
      id == into or note == Note { ..was.notes[id], dismissed: note.dismissed }
    })
    and whole.notes[into].title == was.notes[into].title
    and has_links_of_both(whole.notes[into].body, was.notes[into].body, was.notes[from].body)
    and whole.notes[into].has_names_of_both(was.notes[into], was.notes[from], keeps_old_title)
}

spec fn has_links_of_both(both: Body, first: Body, second: Body) -> Bool {
  both.links.size == first.links.size + second.links.size
    and (every index, link in first.links { both.links[index].title == link.title })
    and every index, link in second.links {
      both.links[first.links.size + index].title == link.title
    }
}

// Says that the notes have the same names, and each link to `from` is now written as `to`.
spec fn are_all_relinked(was: Notebook, now: Notebook, from: Title, to: Title) -> Bool {
  (every id: Int { now.notes.has(id) == was.notes.has(id) }) and every id, note in was.notes {
    now.notes[id].title == note.title
      and now.notes[id].other_names == note.other_names
      and is_relinked(note.body, now.notes[id].body, from, to)
  }
}

proof fn leaves_no_link(was: Notebook, now: Notebook, from: Title, to: Title) {
  require are_all_relinked(was, now, from, to) and not to.matches(from)
  claim every _, note in now.notes {
    every link in note.body.links { not link.title.matches(from) }
  }

  prove every id, note in now.notes {
    every index, link in note.body.links { not link.title.matches(from) }
  } by {
    prove is_relinked(was.notes[id].body, note.body, from, to)
    spec former = was.notes[id].body.links[index]
    prove link.title == if former.title.matches(from) { to } else { former.title }
  }
}

// Once they're one, each name is a name of the note that has taken over, or else is rewritten.
proof fn names_are_taken_over(
  was: Notebook,
  whole: Notebook,
  from: Int,
  into: Int,
  keeps_old_title: Bool,
  target: Int,
  name: Title,
) {
  require is_joined(was, whole, from, into, keeps_old_title)
  require was.notes.has(target) and was.notes[target].is_called(name)
  claim whole.notes[if target == from { into } else { target }].is_called(
    if name.matches(was.notes[from].title) { was.notes[into].title } else { name }
  )
}

proof fn links_follow_merge(
  was: Notebook,
  whole: Notebook,
  now: Notebook,
  from: Int,
  into: Int,
  keeps_old_title: Bool,
) {
  require is_joined(was, whole, from, into, keeps_old_title)
  require are_all_relinked(whole, now, was.notes[from].title, was.notes[into].title)
  claim every source, note in was.notes {
    every index, link in note.body.links {
      every target, cited in was.notes {
        if cited.is_called(link.title) {
          now.leads_to(
            if source == from { into } else { source },
            if source == from { was.notes[into].body.links.size + index } else { index },
            if target == from { into } else { target },
          )
        }
      }
    }
  } by {
    names_are_taken_over(was, whole, from, into, keeps_old_title, target, link.title)
    spec heir = if source == from { into } else { source }
    spec at = if source == from { was.notes[into].body.links.size + index } else { index }
    spec gone = was.notes[from].title
    prove at < whole.notes[heir].body.links.size
      and whole.notes[heir].body.links[at].title == link.title
    prove is_relinked(whole.notes[heir].body, now.notes[heir].body, gone, was.notes[into].title)
    prove now.notes[heir].body.links[at].title
      == if link.title.matches(gone) { was.notes[into].title } else { link.title }
  }
}

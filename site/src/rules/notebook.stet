// The notes, and every change that can be made to them.
import extra/text_order
import ./body { Body, is_relinked, joined, relinked_text }
import ./tasks { has_box_at, is_box, is_ticked_as, with_tick }
import ./title { Title, are_distinct, fold, together, without }

part notebook_proofs

pub data Note {
  key id: Int,
  title: Title,
  other_names: List<Title> = [],
  body: Body,
  edited: Moment,
  // The notes that were merged into this one, so that trails and bookmarks can follow them here.
  absorbed: List<Int> = [],
  // The names that the writer doesn't want suggested in this note.
  dismissed: List<Title> = [],
}

// Its title comes first.
pub fn Note.names(self) -> List<Title> {
  claim every name: Title { name.is_among(result) == @is_called(name) }
  claim if @has_each_name_once() { are_distinct(result) }

  [@title] + @other_names
}

// Its other names, as they're listed for a reader.
pub fn Note.also_called(self) -> List<Title> {
  claim is_permutation(result, @other_names)

  @other_names.sorted_by(name => text_order.sort_key(name.text))
}

pub fn Note.is_called(self, name: Title) -> Bool {
  @title.matches(name) or name.is_among(@other_names)
}

pub spec fn Note.has_each_name_once(self) -> Bool {
  not @title.is_among(@other_names) and are_distinct(@other_names)
}

pub spec fn Note.shares_no_name_with(self, other: Note) -> Bool {
  not other.is_called(@title) and every name in @other_names { not other.is_called(name) }
}

// What's left of the note once these names have gone from the notebook, and their dismissals too.
pub spec fn Note.forgetting(self, names: [Title]) -> Note {
  Note { ..self, dismissed: without(@dismissed, names) }
}

pub type Refusal = name_taken | id_taken | no_such_note | no_such_name | no_such_box | same_note

pub type Notebook { pub readonly notes: Map<Int, Note> }
  claim every id, note in @notes { note.id == id and note.has_each_name_once() }
  // No name belongs to two notes, so a link never has two that it could lead to.
  claim every id, note in @notes {
    every other_id, other in @notes { id == other_id or note.shares_no_name_with(other) }
  }

pub fn Notebook.new() -> Notebook { Notebook { notes: Map() } }

// The note that a link by this name leads to.
pub fn Notebook.find(self, name: Title) -> Int? {
  claim if result is some(id) {
    @notes.has(id) and @notes[id].is_called(name)
  } else {
    every _, note in @notes { not note.is_called(name) }
  }

  for id, note in @notes {
    if note.is_called(name) { return id }
  }

  none
}

// The wanted title, with a number if a note has that name or it's reserved for one that's to come.
pub fn Notebook.free_title(self, wanted: Title, reserved: [Text] = []) -> Title {
  claim @find(result) is none and every name in reserved { fold(name) != result.folded }

  var title = wanted, number = 1
  while @find(title) is not none or reserved.any(name => fold(name) == title.folded) {
    number += 1
    title = wanted.numbered(number)
  }

  title
}

pub fn Notebook.add(edit self, note: Note) {
  proved require note.has_each_name_once()
  spec are_free = every name: Title { not note.is_called(name) or (old self).find(name) is none }
  claim succeeds == (not (old @notes).has(note.id) and are_free)
  claim if fails { identical(self, old self) } else { @notes.get(note.id) == note }
  claim every id: Int { id == note.id or @notes.get(id) == (old @notes).get(id) }

  if note.names().any(name => @find(name) is not none) { fail Refusal.name_taken }
  if @notes.has(note.id) { fail Refusal.id_taken }
  @notes[note.id] = note
}

pub fn Notebook.add_name(edit self, id: Int, name: Title) {
  spec was = old self
  claim succeeds == (was.notes.has(id) and was.find(name) is none)
  claim if fails { identical(self, was) }
  claim if succeeds {
    @notes[id] == Note { ..was.notes[id], other_names: was.notes[id].other_names + [name] }
  }

  claim every other: Int { other == id or @notes.get(other) == was.notes.get(other) }

  if @find(name) is not none { fail Refusal.name_taken }
  edit note = @notes.get(id) else fail Refusal.no_such_note
  note.other_names.push(name)
}

// Links by the name stay as they were written, and lead to a note that's yet to be written.
pub fn Notebook.remove_name(edit self, id: Int, name: Title) {
  spec was = old self
  claim succeeds == (was.notes.has(id) and name.is_among(was.notes[id].other_names))
  claim if fails { identical(self, was) }
  claim every other: Int { @notes.has(other) == was.notes.has(other) }

  // The note loses just that name, and nothing else changes but the name's dismissals.
  claim if succeeds {
    every other, note in was.notes {
      @notes[other] == Note {
        ..note.forgetting([name]),
        other_names: if other == id { without(note.other_names, [name]) } else { note.other_names },
      }
    }
  }

  edit note = @notes.get(id) else fail Refusal.no_such_note
  if not name.is_among(note.other_names) { fail Refusal.no_such_name }
  note.other_names = without(note.other_names, [name])
  @suggest_again([name])
}

pub fn Notebook.write(edit self, id: Int, text: Str, now: Moment) {
  claim succeeds == (old @notes).has(id)
  claim if fails { identical(self, old self) } else { @notes[id].body.text == text }

  // The note keeps its names, so the links to it keep working.
  claim if succeeds {
    @notes[id] == Note { ..(old @notes)[id], body: @notes[id].body, edited: now }
  }

  claim every other: Int { other == id or @notes.get(other) == (old @notes).get(other) }

  edit note = @notes.get(id) else fail Refusal.no_such_note
  note.body = Body(text)
  note.edited = now
}

// `open` is where the box's opening bracket is.
pub fn Notebook.set_ticked(edit self, id: Int, open: Size, is_ticked: Bool, now: Moment) {
  spec was = old self
  claim succeeds == (was.notes.has(id) and is_box(was.notes[id].body.text, open))
  claim if fails { identical(self, was) }

  // One character changes, and the note's date.
  claim if succeeds {
    is_ticked_as(was.notes[id].body.text, @notes[id].body.text, open, is_ticked)
      and @notes[id] == Note { ..was.notes[id], body: @notes[id].body, edited: now }
  }

  claim every other: Int { other == id or @notes.get(other) == was.notes.get(other) }

  note = @notes.get(id) else fail Refusal.no_such_note
  if not has_box_at(note.body.text, open) { fail Refusal.no_such_box }
  @write(id, with_tick(note.body.text, open, is_ticked), now)
}

pub fn Notebook.set_dismissed(edit self, id: Int, dismissed: [Title]) {
  claim succeeds == (old @notes).has(id)
  claim if fails { identical(self, old self) }
  claim if succeeds { @notes[id] == Note { ..(old @notes)[id], dismissed } }
  claim every other: Int { other == id or @notes.get(other) == (old @notes).get(other) }

  edit note = @notes.get(id) else fail Refusal.no_such_note
  note.dismissed = dismissed
}

// Links to the note stay as they were written, and lead to a note that's yet to be written.
pub fn Notebook.remove(edit self, id: Int) {
  spec was = old self
  claim every other: Int { @notes.has(other) == (was.notes.has(other) and other != id) }
  claim if was.notes.get(id) is some(gone) {
    every other, note in @notes { note == was.notes[other].forgetting(gone.names()) }
  } else {
    self == was
  }

  gone = @notes.swap_remove(id) else return
  @suggest_again(gone.names())
}

pub fn Notebook.rename(edit self, id: Int, title: Title, keeps_old_title: Bool = false) {
  spec was = old self
  claim succeeds == (was.notes.has(id) and (was.find(title) is none or was.find(title) == id))
  claim if fails { identical(self, was) }
  claim every other: Int { @notes.has(other) == was.notes.has(other) }

  // Every link by the old title is updated, and no other text changes.
  claim if succeeds {
    every other, note in was.notes {
      is_relinked(note.body, @notes[other].body, was.notes[id].title, title)
        and @notes[other].title == if other == id { title } else { note.title }
    }
  }

  // Each text is the one that the preview was proved to show (preview.stet).
  claim if succeeds {
    every other, note in was.notes {
      @notes[other].body.text == relinked_text(note.body, was.notes[id].title, title)
    }
  }

  // The note has its new title, the other names that it had, and its old title if she keeps that.
  claim if succeeds {
    every name: Title {
      @notes[id].is_called(name)
        == (title.matches(name)
          or name.is_among(was.notes[id].other_names)
          or (keeps_old_title and was.notes[id].title.matches(name)))
    }
  }

  // Every note keeps its date and the notes that it has absorbed, and the others keep their names.
  claim if succeeds {
    every other, note in was.notes {
      now = @notes[other]
      now == Note {
        ..note,
        title: now.title,
        other_names: if other == id { now.other_names } else { note.other_names },
        body: now.body,
        dismissed: now.dismissed,
      }
    }
  }

  // A dismissal stays with its name, unless the note gains or loses that name.
  claim if succeeds {
    every source, note in was.notes {
      every name: Title {
        name.is_among(@notes[source].dismissed)
          == (name.is_among(note.dismissed)
            and @notes[id].is_called(name) == was.notes[id].is_called(name))
      }
    }
  }

  // No link breaks, or comes to lead somewhere else, whichever name it uses.
  claim if succeeds {
    every source, note in was.notes {
      every index, link in note.body.links {
        every target, cited in was.notes {
          if cited.is_called(link.title) { @leads_to(source, index, target) }
        }
      }
    }
  }

  // The only links that the note gains are those that the preview warns of (preview.stet).
  claim if succeeds {
    every source, note in was.notes {
      every index, link in note.body.links {
        (@leads_to(source, index, id) and not was.leads_to(source, index, id))
          == (was.find(title) is none and link.title.matches(title))
      }
    }
  }

  former = copy (@notes.get(id) else fail Refusal.no_such_note)
  if @find(title) is some(holder) and holder != id { fail Refusal.name_taken }
  @relink(former.title, title)
  renamed = @notes[id].retitled(title, keeps_old_title)
  changed = names_changed(former, renamed)
  @notes[id] = renamed
  @suggest_again(changed)
  prove every name: Title {
    name.is_among(changed) == (@notes[id].is_called(name) != was.notes[id].is_called(name))
  }

  prove every source, note in was.notes {
    @notes[source].dismissed == without(note.dismissed, changed)
  }

  prove every target, cited in was.notes {
    every name: Title {
      if cited.is_called(name) {
        @notes[target].is_called(if name.matches(former.title) { title } else { name })
      }
    }
  }
}

fn Note.retitled(self, title: Title, keeps_old_title: Bool) -> Note {
  proved require @has_each_name_once()
  claim result == Note { ..self, title, other_names: result.other_names }
  claim result.has_each_name_once()
  claim every name: Title {
    result.is_called(name)
      == (title.matches(name)
        or name.is_among(@other_names)
        or (keeps_old_title and @title.matches(name)))
  }

  Note {
    ..self,
    title,
    other_names: without(if keeps_old_title { @names() } else { @other_names }, [title]),
  }
}

// The names that one has and the other lacks.
fn names_changed(was: Note, now: Note) -> List<Title> {
  claim every name: Title {
    name.is_among(result) == (was.is_called(name) != now.is_called(name))
  }

  together(without(was.names(), now.names()), without(now.names(), was.names()))
}

// Moves the text of the note `from` to the end of the note `into`, and its links along with it.
pub fn Notebook.merge(edit self, from: Int, into: Int, now: Moment, keeps_old_title: Bool = false) {
  spec was = old self
  claim succeeds == (from != into and was.notes.has(from) and was.notes.has(into))
  claim if fails { identical(self, was) }
  claim if succeeds {
    every id: Int { @notes.has(id) == (was.notes.has(id) and id != from) }
  }

  // Every link by the title that goes is updated, and no other text changes.
  claim if succeeds {
    every id, note in @notes {
      note.title == was.notes[id].title
        and is_relinked(
          was.body_once_joined(id, from, into),
          note.body,
          was.notes[from].title,
          was.notes[into].title,
        )
    }
  }

  // Each text is the one that the preview was proved to show (preview.stet), with the two joined.
  claim if succeeds {
    every id, note in @notes {
      id == into or note.body.text == was.text_once_relinked(id, from, into)
    }
  }

  claim if succeeds {
    @notes[into].body.text
      == joined(was.text_once_relinked(into, from, into), was.text_once_relinked(from, from, into))
  }

  // A link in a note that stays still leads to the text that it did, wherever that is now.
  claim if succeeds {
    every source, note in was.notes {
      every index, link in note.body.links {
        every target, cited in was.notes {
          if source != from and cited.is_called(link.title) {
            @leads_to(source, index, if target == from { into } else { target })
          }
        }
      }
    }
  }

  // So does a link in the text that moves, which comes after those that its new note had.
  claim if succeeds {
    every index, link in was.notes[from].body.links {
      every target, cited in was.notes {
        if cited.is_called(link.title) {
          @leads_to(
            into,
            was.notes[into].body.links.size + index,
            if target == from { into } else { target },
          )
        }
      }
    }
  }

  // The note that stays answers for the one that goes.
  claim if succeeds {
    @notes[into].absorbed == was.notes[into].absorbed + was.notes[from].absorbed + [from]
      and @notes[into].edited == now
  }

  claim if succeeds {
    @notes[into].has_names_of_both(was.notes[into], was.notes[from], keeps_old_title)
  }

  claim if succeeds {
    @notes[into].has_dismissals_of_both(was.notes[into], was.notes[from])
  }

  // In the other notes, nothing changes but the links, and the dismissals of a title that isn't
  // kept.
  claim if succeeds {
    every id, note in @notes {
      before = was.notes[id]
      left = if keeps_old_title { before } else { before.forgetting([was.notes[from].title]) }
      id == into or note == Note { ..left, body: note.body }
    }
  }

  // No link is left with the title of the note that has gone.
  claim if succeeds {
    every _, note in @notes {
      every link in note.body.links { not link.title.matches(was.notes[from].title) }
    }
  }

  if from == into { fail Refusal.same_note }
  gone = copy (@notes.get(from) else fail Refusal.no_such_note).title
  kept = copy (@notes.get(into) else fail Refusal.no_such_note).title
  @join(from, into, now, keeps_old_title)
  spec whole = self
  @relink(gone, kept)
  prove every id, _ in @notes {
    whole.notes.has(id) and whole.notes[id].body == was.body_once_joined(id, from, into)
  }

  proof leaves_no_link(whole, self, was.notes[from].title, kept)
  proof links_follow_merge(was, whole, self, from, into, keeps_old_title)
}

// Makes one note of the two, and leaves every link as it's written.
fn Notebook.join(edit self, from: Int, into: Int, now: Moment, keeps_old_title: Bool) {
  proved require from != into and @notes.has(from) and @notes.has(into)
  spec was = old self
  claim is_joined(was, self, from, into, keeps_old_title)
  claim @notes[into].body == was.body_once_joined(into, from, into) and @notes[into].edited == now
  claim @notes[into].absorbed == was.notes[into].absorbed + was.notes[from].absorbed + [from]
  claim @notes[into].has_dismissals_of_both(was.notes[into], was.notes[from])
  claim relinked_text(@notes[into].body, was.notes[from].title, was.notes[into].title)
    == joined(was.text_once_relinked(into, from, into), was.text_once_relinked(from, from, into))
  claim every id, note in @notes {
    before = was.notes[id]
    id == into
      or note == if keeps_old_title { before } else { before.forgetting([was.notes[from].title]) }
  }

  (gone, kept) = (copy @notes[from], copy @notes[into])
  both = kept.joined_with(gone, now, keeps_old_title)
  prove every id, other in @notes {
    id == from
      or id == into
      or every name: Title { not (both.is_called(name) and other.is_called(name)) }
  }

  prove every id, other in @notes {
    id == from
      or id == into
      or (both.shares_no_name_with(other) and other.shares_no_name_with(both))
  }

  _ = @notes.swap_remove(from)
  @notes[into] = both
  if not keeps_old_title { @suggest_again([gone.title]) }
}

fn Note.joined_with(self, gone: Note, now: Moment, keeps_old_title: Bool) -> Note {
  claim if @has_each_name_once() and gone.has_each_name_once() { are_distinct(result.other_names) }
  claim result.has_names_of_both(self, gone, keeps_old_title)
  claim result.has_dismissals_of_both(self, gone)

  gained = if keeps_old_title { gone.names() } else { gone.other_names }
  Note {
    ..self,
    other_names: together(@other_names, gained),
    body: @body.followed_by(gone.body),
    edited: now,
    absorbed: @absorbed + gone.absorbed + [gone.id],
    // A note's own names are never suggested, so there would be nothing to bring back.
    dismissed: without(together(@dismissed, gone.dismissed), together(@names(), gone.names())),
  }
}

// Says that it has the other names of both, and the title that goes if she keeps that.
pub spec fn Note.has_names_of_both(self, kept: Note, gone: Note, keeps_old_title: Bool) -> Bool {
  every name: Title {
    name.is_among(@other_names)
      == (name.is_among(kept.other_names)
        or name.is_among(gone.other_names)
        or (keeps_old_title and gone.title.matches(name)))
  }
}

// Says that it hides just the names that she dismissed in either note, apart from those of the two.
pub spec fn Note.has_dismissals_of_both(self, kept: Note, gone: Note) -> Bool {
  every name: Title {
    name.is_among(@dismissed)
      == ((name.is_among(kept.dismissed) or name.is_among(gone.dismissed))
        and not kept.is_called(name)
        and not gone.is_called(name))
  }
}

pub spec fn Notebook.leads_to(self, source: Int, link: Int, target: Int) -> Bool {
  @notes.has(source)
    and @notes.has(target)
    and 0 <= link < @notes[source].body.links.size
    and @notes[target].is_called(@notes[source].body.links[link].title)
}

pub spec fn Notebook.body_once_joined(self, id: Int, from: Int, into: Int) -> Body {
  require @notes.has(id) and @notes.has(from)

  if id == into { @notes[id].body.followed_by(@notes[from].body) } else { @notes[id].body }
}

pub spec fn Notebook.text_once_relinked(self, id: Int, from: Int, into: Int) -> [u8] {
  require @notes.has(id) and @notes.has(from) and @notes.has(into)

  relinked_text(@notes[id].body, @notes[from].title, @notes[into].title)
}

fn Notebook.relink(edit self, from: Title, to: Title) {
  claim every id: Int { @notes.has(id) == (old @notes).has(id) }
  claim every id, note in old @notes {
    @notes[id] == Note { ..note, body: @notes[id].body }
      and is_relinked(note.body, @notes[id].body, from, to)
      and @notes[id].body.text == relinked_text(note.body, from, to)
  }

  for _, edit note in @notes { note.body = note.body.relinked(from, to) }
}

fn Notebook.suggest_again(edit self, names: [Title]) {
  claim every id: Int { @notes.has(id) == (old @notes).has(id) }
  claim every id, note in old @notes { @notes[id] == note.forgetting(names) }

  for _, edit note in @notes { note.dismissed = without(note.dismissed, names) }
}

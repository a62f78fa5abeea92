// Small pieces that several screens share.
import ../rules/address
import ../rules/backlinks { backlinks }
import ../rules/notebook { Note }
import ../rules/preview
import ../rules/search { Hit }
import ../rules/sentences { Sentence }
import ../rules/title { Title }
import ../rules/trail { Place }
import ../state/library

pub view NoteLink(place: Place) {
  <a href={address.href(place)} class="note-link" class.unwritten={place.id is none}>
    {place.title}
  </a>
}

pub view Quote(sentence: Sentence) {
  <p class="quote">{sentence.before} <mark>{sentence.focus}</mark> {sentence.after}</p>
}

// Follows the title of a note that was found by another name.
pub view FoundAs(hit: Hit) {
  if hit.other_name is some(name) { <small class="muted">" (also called {name})"</small> }
}

// Warns of the links that a note will gain by taking this name.
pub view WaitingLinks(name: Title) {
  live waiting = preview.waiting_links(library.notebook, name).size

  if @waiting > 0 {
    links = @waiting.with_noun("link", "links")
    <p class="alert warning">
      "{links} to the unwritten “{name.text}” will now lead to this note."
    </p>
  }
}

pub fn link_count(names: [Title]) -> Text {
  backlinks(library.notebook, names).size.with_noun("link", "links")
}

// Says why a name is taken.
pub fn who_has(name: Title, holder: Note) -> Text {
  if holder.title.matches(name) {
    return "There's already a note called “{holder.title.text}”."
  }

  "“{name.text}” is another name for “{holder.title.text}”."
}

// Small pieces that several screens share.
import ../rules/address
import ../rules/reading { Sentence }
import ../rules/trail { Place }

pub view NoteLink(place: Place) {
  <a href={address.href(place)} class="note-link" class.unwritten={place.id is none}>
    {place.title}
  </a>
}

pub view Quote(sentence: Sentence) {
  <p class="quote">{sentence.before} <mark>{sentence.focus}</mark> {sentence.after}</p>
}

// The note in the middle of the desk.
import widgets/relative_time { RelativeTime }
import ../rules/address
import ../rules/notebook { Note }
import ../rules/reading { passages }
import ../rules/trail { place_titled }
import ../state/library

pub view Sheet(note: Note) {
  <header>
    <h1>{note.title.text}</h1>
    <p class="muted">"Edited " <RelativeTime at={note.edited} is_past={true}/></p>
  </header>
  <Prose note={note}/>
}

view Prose(note: Note) {
  <div class="prose">
    for position, passage in passages(note.body, []) key position {
      match passage {
        :words(text) | :suggestion(text, _) => "{text}"
        :link(_, title) => {
          place = place_titled(library.notebook, title)
          <a href={address.href(place)} class.unwritten={place.id is none}>{title.text}</a>
        }
      }
    }
  </div>
}

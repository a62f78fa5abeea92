// The main screen: one note, between its backlinks and the notes that it cites.
import ../rules/trail { Place }
import ../state/library
import ../state/navigation
import ./margins { Citations, LeftMargin }
import ./sheet { BlankSheet, Sheet }
import ./suggested { SuggestedLinks }
import ./threads
import ./trail_bar { TrailBar }

pub view Desk(place: Place) {
  <TrailBar/>
  <Spread key={(navigation.trail.position, place.title)} place={place}/>
}

view Spread(place: Place) {
  live title = place.title_in(library.notebook)
  live note = place.find(library.notebook).map(id => library.notebook.notes[id])
  live names = @note?.names() else [@title]

  // A link that's clicked goes before it hears the pointer leave.
  task start_unlit { threads.light([]) }

  <title>"{@title.text} · Notes That Link Back"</title>
  <div class="desk">
    <article class="sheet">
      if @note is some(note) {
        <Sheet key={note.id} note={note}/>
      } else {
        <BlankSheet title={@title}/>
      }
    </article>
    <aside class="incoming" aria-label="Notes that mention this one">
      <LeftMargin id={@note?.id} names={@names}/>
    </aside>
    <aside class="outgoing" aria-label="Notes that this one mentions">
      if @note is some(note) {
        <Citations body={note.body}/>
        <SuggestedLinks note={note}/>
      }
    </aside>
  </div>
}

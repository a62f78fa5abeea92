// The cards on each side of a note.
import ../rules/body { Body }
import ../rules/connections
import ../rules/title { Title }
import ../state/library
import ./parts { NoteLink, Quote }
import ./threads { Thread }

// The first of the names is the page's title.
pub view Backlinks(names: [Title]) {
  live sources = connections.citing(library.notebook, names)

  <section class="slips backlinks">
    <h2>"Backlinks " <span class="count">{@sources.sum(source => source.sentences.size)}</span></h2>
    for source in @sources {
      <div class="tied" style.--from="--citing-{source.id}" style.--to="--title">
        <div class="slip" style.anchor-name="--citing-{source.id}">
          <h3><NoteLink place={source.place}/></h3>
          for index, sentence in source.sentences key index { <Quote sentence={sentence}/> }
        </div>
        <Thread/>
      </div>
    }
    if @sources.is_empty() {
      <p class="hint">"Nothing links here yet. Type [{names[0].text}] in another note."</p>
    }
  </section>
}

pub view Citations(body: Body) {
  live targets = connections.cited(library.notebook, body)

  <section class="slips citations">
    <h2>"Links to " <span class="count">{@targets.size}</span></h2>
    for target in @targets { <CitedSlip target={target}/> }
    if @targets.is_empty() {
      <p class="hint">"Put a title in [brackets] to link to it."</p>
    }
  </section>
}

view CitedSlip(target: connections.Cited) {
  first = target.links[0]

  <div
    class="tied"
    class.lit={target.links.any(link => threads.lit.has(link))}
    style.--from="--link-{first}"
    style.--to="--cited-{first}"
  >
    <div
      class="slip"
      style.anchor-name="--cited-{first}"
      on.pointerenter={threads.light(target.links)}
      on.pointerleave={threads.light([])}
    >
      <h3><NoteLink place={target.place}/></h3>
      <p class="quote">
        if target.place.id is none { "Not written yet." } else { {target.opening} }
      </p>
    </div>
    <Thread/>
  </div>
}

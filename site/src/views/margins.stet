// The cards on each side of a note.
import icons { Icon }
import ../rules/body { Body }
import ../rules/connections
import ../rules/title { Title }
import ../state/library
import ./parts { NoteLink, Quote }
import ./suggested { UnlinkedMentions }
import ./threads { Thread }

// More backlink cards than this bury the mentions that come after them.
const few_cards = 8

// The first of the names is the page's title. A page that isn't written yet has no id.
pub view LeftMargin(id: Int?, names: [Title]) {
  live sources = connections.citing(library.notebook, names)

  // Typing in this note changes none of the others, so they aren't searched again at each
  // keystroke.
  live others = library.notebook.notes.values().filter(other => other.id != id)
  live unlinked = if id is some(target) {
    connections.suggested_for(@others, library.name_index, target, names)
  } else {
    []
  }

  fn show_unlinked() {
    Window.focus("unlinked")
    Window.scroll_to("unlinked")
  }

  if @sources.size > few_cards and not @unlinked.is_empty() {
    <button class="link to-unlinked" on.click={show_unlinked()}>
      "{@unlinked.size.with_noun("mention", "mentions")} without a link"
      <Icon name={icons.arrow_down}/>
    </button>
  }
  <Backlinks sources={@sources} title={names[0]}/>
  if not @unlinked.is_empty() { <UnlinkedMentions id="unlinked" found={@unlinked}/> }
}

view Backlinks(sources: [connections.Citing], title: Title) {
  <section class="slips backlinks">
    <h2>"Backlinks " <span class="count">{sources.sum(source => source.sentences.size)}</span></h2>
    for source in sources {
      <div class="tied" style.--from="--citing-{source.id}" style.--to="--title">
        <div class="slip" style.anchor-name="--citing-{source.id}">
          <h3><NoteLink place={source.place}/></h3>
          for index, sentence in source.sentences key index { <Quote sentence={sentence}/> }
        </div>
        <Thread/>
      </div>
    }
    if sources.is_empty() {
      <p class="hint">"Nothing links here yet. Type [{title.text}] in another note."</p>
    }
  </section>
}

pub view Citations(body: Body) {
  live targets = connections.cited(library.notebook, body)

  <section class="slips citations">
    <h2>"Links to " <span class="count">{@targets.size}</span></h2>
    for target in @targets { <CitedSlip target={target}/> }
    if @targets.is_empty() {
      <p class="hint">"Put a title in [brackets] to link to it."</p>
    }
  </section>
}

view CitedSlip(target: connections.Cited) {
  first = target.links[0]

  <div
    class="tied"
    class.lit={target.links.any(link => threads.lit.has(link))}
    style.--from="--link-{first}"
    style.--to="--cited-{first}"
  >
    <div
      class="slip"
      style.anchor-name="--cited-{first}"
      on.pointerenter={threads.light(target.links)}
      on.pointerleave={threads.light([])}
    >
      <h3><NoteLink place={target.place}/></h3>
      <p class="quote">
        if target.place.id is none { "Not written yet." } else { {target.opening} }
      </p>
    </div>
    <Thread/>
  </div>
}

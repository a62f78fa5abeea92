// What's still to be tied together, across the whole notebook.
import ../rules/overview
import ../rules/sentences { first_sentence }
import ../rules/trail { place_of }
import ../state/library
import ./parts { NoteLink, Quote }
import ./suggested { SuggestionSlip }

// A large notebook can have thousands of suggestions.
const shown_at_a_time = 40

pub view LooseEnds() {
  <title>"Loose ends · Notes That Link Back"</title>
  <div class="screen">
    <header>
      <hgroup>
        <h1>"Loose ends"</h1><p>"Connections that you've half made, or haven't made yet."</p>
      </hgroup>
    </header>
    <div class="columns" style.--gap="2rem">
      <MissingLinks/>
      <UnwrittenNotes/>
      <UnconnectedNotes/>
    </div>
  </div>
}

view MissingLinks() {
  var shown = shown_at_a_time
  live found = overview.missing_links(library.notebook, library.name_index)

  <section class="slips missing" tabindex="-1">
    <h2>"Mentioned without a link " <span class="count">{@found.size}</span></h2>
    for suggestion in @found.first_items(@shown)
        key (suggestion.source_id, suggestion.mention.start) {
      <SuggestionSlip suggestion={suggestion} heading={suggestion.source}/>
    }
    if @found.size > @shown {
      <button on.click={@shown += shown_at_a_time}>"Show more"</button>
    }
    if @found.is_empty() { <p class="hint">"There are no links left to suggest."</p> }
  </section>
}

view UnwrittenNotes() {
  live found = overview.unwritten(library.notebook)

  <section class="slips wanted">
    <h2>"Linked, but not written " <span class="count">{@found.size}</span></h2>
    for title in @found key title.place.title {
      <div class="slip">
        <h3><NoteLink place={title.place}/></h3>
        for source in title.sources {
          <p class="hint">"In {source.place.title}"</p>
          for index, sentence in source.sentences key index { <Quote sentence={sentence}/> }
        }
      </div>
    }
    if @found.is_empty() { <p class="hint">"Every link leads to a note."</p> }
  </section>
}

view UnconnectedNotes() {
  live found = overview.unconnected(library.notebook)

  <section class="slips alone">
    <h2>"Not connected " <span class="count">{@found.size}</span></h2>
    for note in @found {
      <div class="slip">
        <h3><NoteLink place={place_of(note)}/></h3>
        <p class="quote">{first_sentence(note.body)}</p>
      </div>
    }
    if @found.is_empty() { <p class="hint">"Every note has a link or a backlink."</p> }
  </section>
}

// Cards for names that are mentioned without brackets.
import icons { Icon }
import ../rules/connections { Suggestion }
import ../rules/notebook { Note }
import ../rules/trail { Place }
import ../state/changes
import ../state/library
import ./parts { NoteLink, Quote }

// The names that this note mentions.
pub view SuggestedLinks(note: Note) {
  live found = connections.suggested_in(library.notebook, library.name_index, note)

  if not @found.is_empty() or not note.dismissed.is_empty() {
    <section class="slips suggested" tabindex="-1">
      <h2>"Could link to " <span class="count">{@found.size}</span></h2>
      for suggestion in @found key suggestion.mention.start {
        <SuggestionSlip suggestion={suggestion} heading={suggestion.target}/>
      }
      if not note.dismissed.is_empty() {
        <button class="link hint" on.click={changes.restore_dismissed(note.id)}>
          "Bring back dismissed suggestions"
        </button>
      }
    </section>
  }
}

// The sentences elsewhere that mention any of a note's names.
pub view UnlinkedMentions(found: [Suggestion], ...section) {
  <section class="slips suggested" tabindex="-1" ...>
    <h2>"Mentioned without a link " <span class="count">{found.size}</span></h2>
    for suggestion in found key (suggestion.source_id, suggestion.mention.start) {
      <SuggestionSlip suggestion={suggestion} heading={suggestion.source}/>
    }
  </section>
}

pub view SuggestionSlip(suggestion: Suggestion, heading: Place) {
  live subject = "{suggestion.mention.name.text} in {suggestion.source.title}"

  <div class="slip">
    <header>
      <h3><NoteLink place={heading}/></h3>
      <button
        class="small"
        aria-label="Link {@subject}"
        on.click={changes.accept(suggestion.source_id, suggestion.mention)}
      >
        <Icon name={icons.brackets}/>"Link"
      </button>
      <button
        class="small ghost icon"
        aria-label="Dismiss {@subject}"
        data-tip="Stop suggesting {@subject}"
        on.click={changes.dismiss(suggestion.source_id, suggestion.mention.name)}
      >
        <Icon name={icons.x}/>
      </button>
    </header>
    <Quote sentence={suggestion.sentence}/>
  </div>
}

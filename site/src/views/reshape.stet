// Renaming, merging and deleting a note. Each shows what it will do before it does it.
import browser
import extra/diff_view
import extra/prose_diff { Paragraph, Span }
import widgets/combobox
import widgets/dialog
import widgets/toasts
import ../rules/backlinks { backlinks }
import ../rules/connections
import ../rules/notebook { Note }
import ../rules/preview
import ../rules/search
import ../rules/title { Title }
import ../rules/typed_name { TypedName }
import ../state/changes
import ../state/dialogs
import ../state/library
import ./parts { FoundAs, WaitingLinks, link_count, who_has }

pub view RenameDialog(note: Note) {
  var typed = note.title.text
  var keeps_old_title = false
  live name = TypedName(@typed, library.notebook, renaming: note.id)
  live new_title = if @name is :free(title) and title != note.title { title } else { none }

  fn rename() {
    chosen = copy (@new_title else return)
    links = link_count([note.title])
    changes.rename(note.id, chosen, @keeps_old_title)
    dialogs.close()
    toasts.show("Renamed to “{chosen.text}”, with {links} updated.", kind: :success)
  }

  <dialog.Dialog class="reshape" aria-label="Rename note" on.close={dialogs.close()}>
    <form on.submit={rename()}>
      <h2>"Rename “{note.title.text}”"</h2>
      <label>
        "New title"
        <input autofocus autocomplete="off" value={edit @typed} on.mount={element.select()}/>
      </label>
      match @name {
        :blank | :has_brackets => <p role="alert" class="danger">
          "A title needs some text, and can't have square brackets."
        </p>
        :taken(title, holder) => <p role="alert">
          "{who_has(title, holder)} "
          <button type="button" class="link" on.click={dialogs.open(:merge(note.id, holder.id))}>
            "Merge with it"
          </button>
        </p>
        :free(title) => if title == note.title {
          <p class="muted">"It has {link_count(note.names())} to keep working."</p>
        } else {
          if not title.matches(note.title) {
            <KeepTitle title={note.title} is_kept={edit @keeps_old_title}/>
          }
          <Changes note={note} title={title}/>
        }
      }
      <footer>
        <button type="button" on.click={dialogs.close()}>"Cancel"</button>
        <button class="primary" disabled={@new_title is none}>"Rename note"</button>
      </footer>
    </form>
  </dialog.Dialog>
}

pub view MergeDialog(note: Note, into: Note?) {
  var keeps_old_title = true

  fn merge(kept: Note) {
    notice = "Merged into “{kept.title.text}”, with {link_count([note.title])} updated."
    changes.merge(note.id, kept.id, @keeps_old_title)
    dialogs.close()
    toasts.show(notice, kind: :success)
  }

  <dialog.Dialog class="reshape" aria-label="Merge note" on.close={dialogs.close()}>
    <form on.submit={if into is some(kept) { merge(kept) }}>
      if into is some(kept) {
        <h2>"Merge “{note.title.text}” into “{kept.title.text}”"</h2>
        <p>
          "Its text moves to the end of “{kept.title.text}”. "
          <button type="button" class="link" on.click={dialogs.open(:merge(kept.id, note.id))}>
            "Swap them"
          </button>
        </p>
        <KeepTitle title={note.title} is_kept={edit @keeps_old_title}/>
        <Changes note={note} title={kept.title}/>
      } else {
        <h2>"Merge “{note.title.text}” into…"</h2>
        <OtherNotes id={note.id} on.pick={dialogs.open(:merge(note.id, value))}/>
      }
      <footer>
        <button type="button" on.click={dialogs.close()}>"Cancel"</button>
        if into is not none { <button class="primary" autofocus>"Merge notes"</button> }
      </footer>
    </form>
  </dialog.Dialog>
}

pub action ask_to_delete(note: Note) {
  skip if running

  detail =
    "It has {link_count(note.names())} to it. Links stay as they are, and lead to a blank page."
  if await dialog.confirm(
    "Delete “{note.title.text}”?",
    detail: detail,
    accept: "Delete note",
    is_destructive: true,
  ) {
    if not changes.remove(note) {
      toasts.show("Another tab has changed “{note.title.text}”, so nothing was deleted here.")
    }
  }
}

view OtherNotes(id: Int, on.pick: Int?) {
  var typed = ""
  live others = search.notes_by_name(library.notebook, @typed).filter(hit => hit.place.id != id)

  <combobox.Combobox
    aria-label="Note to keep"
    placeholder="Find the note to keep"
    autofocus
    mode={:always_open}
    text={@typed}
    options={@others.first_items(8)}
    on.input={@typed = value}
    on.pick={on.pick(value.place.id)}
  >
    view row(hit) { {hit.place.title} <FoundAs hit={hit}/> }
  </combobox.Combobox>
}

view KeepTitle(title: Title, edit is_kept: Bool) {
  <label>
    <input type="checkbox" checked={edit @is_kept}/>"Keep “{title.text}” as another name"
  </label>
}

// The lines that will change once the links by the note's title are written with this one.
view Changes(note: Note, title: Title) {
  live lines = preview.relinked_lines(library.notebook, note.title, title)
  live unlinked = connections.times_mentioned(library.notebook, library.name_index, note)
  live by_other_names = backlinks(library.notebook, note.other_names).size

  <p>
    <b>"{link_count([note.title])} will be updated. No other text changes."</b>
    if @by_other_names == 1 {
      <span>" 1 link by another name keeps its words."</span>
    } else if @by_other_names > 1 {
      <span>" {@by_other_names.with_commas()} links by other names keep their words."</span>
    }
    if @unlinked > 0 {
      <span class="muted">
        " The old title stays in {@unlinked.with_noun("mention", "mentions")} without a link."
      </span>
    }
  </p>
  <WaitingLinks name={title}/>
  if not @lines.is_empty() {
    <diff_view.Prose
      class="changes"
      before={@lines.map(line => paragraph(line.source, line.before))}
      after={@lines.map(line => paragraph(line.source, line.after))}
    />
  }
}

fn paragraph(source: Str, text: Str) -> Paragraph {
  Paragraph { spans: [Span { text: "{source}: ", marks: [:bold] }, Span { text }] }
}

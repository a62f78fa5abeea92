// A note's text as a field, which saves at each keystroke and offers names after a bracket.
import widgets/combobox
import ../rules/completion { OpenLink, open_link }
import ../rules/notebook { Note }
import ../rules/search { Hit }
import ../state/changes
import ../state/library

const most_offered = 7

pub view Editor(note: Note, on.done) {
  var caret = 0
  live link = open_link(note.body.text, @caret)
  live offered = if @link is some(link) { names_for(link) } else { [] }
  live list = combobox.choices(@offered, mode: :in_text, on.pick: finish_link(value))

  task begin_at_the_end { Window.place_caret("editor", note.body.text) }

  fn finish_link(hit: Hit) {
    unfinished = copy (@link else return)
    head = unfinished.finished_with(hit.name())
    changes.write(note.id, head + unfinished.after)
    @caret = head.size
    Window.place_caret("editor", head)
  }

  fn press(key: KeyEvent) {
    if @list.is_showing and @list.press(key) { return }
    match key.key {
      "Escape" => on.done()
      "ArrowLeft" | "ArrowRight" | "Home" | "End" => @list.close()
      else => {}
    }
  }

  <div class="editor prose">
    // A textarea can't style its text or say where its caret is, so two copies lie under it. One
    // tints the links, and the other marks where the list of titles goes.
    <div aria-hidden="true">
      for index, finished in note.body.links key index {
        {finished.before} <mark style.anchor-name="--link-{index}">{finished.written()}</mark>
      }
      "{note.body.tail}\n"
    </div>
    <div aria-hidden="true">
      {@link?.before else ""} <span id="open-bracket">{@link?.typed else ""}</span>
    </div>
    <textarea
      id="editor"
      aria-label="Text"
      placeholder="Write here. Type [ to link to another note."
      autofocus
      value={note.body.text}
      aria-autocomplete="list"
      aria-controls={@list.id}
      aria-activedescendant={@list.active_id}
      on.input={
        changes.write(note.id, value)
        @caret = event.selection?.1 else 0
        @list.start_over()
      }
      on.keydown={press(event)}
      on.pointerup={@list.close()}
      on.blur={@list.close()}
    ></textarea>
  </div>
  <combobox.Listbox list={@list} anchor={:element("#open-bracket")} popup_label="Titles">
    view row(hit) {
      <span>{hit.name()}</span>
      if hit.place.id is none { <small class="muted">" (not written yet)"</small> }
      if hit.other_name is not none {
        <small class="muted">" (another name for {hit.place.title})"</small>
      }
    }
  </combobox.Listbox>
}

// Someone who has typed "- [x" means a box, so that isn't offered as a note to write.
fn names_for(link: OpenLink) -> List<Hit> {
  var hits = search.by_name(library.notebook, link.typed).first_items(most_offered).list()
  if search.as_new_title(library.notebook, link.typed) is some(place)
      and not link.would_be_box(place.title) {
    hits.push(Hit { place })
  }

  hits
}

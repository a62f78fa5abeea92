// The note in the middle of the desk.
import icons { Icon }
import widgets/relative_time { RelativeTime }
import ../rules/address
import ../rules/notebook { Note }
import ../rules/passages { Passage, passages, words_of }
import ../rules/suggestions { suggestions }
import ../rules/tasks { Task }
import ../rules/title { Title }
import ../rules/trail { place_titled }
import ../state/changes
import ../state/dialogs
import ../state/library
import ../state/navigation
import ./editor { Editor }
import ./names { OtherNames }
import ./reshape
import ./threads

pub view Sheet(note: Note) {
  live is_editing = navigation.editing == note.id

  fn finish_editing() {
    navigation.stop_editing()
    Window.focus("edit")
  }

  <header>
    <h1>{note.title.text}</h1>
    <OtherNames note={note}/>
    <p class="muted">"Edited " <RelativeTime at={note.edited} is_past={true}/></p>
  </header>
  if @is_editing { <Editor note={note} on.done={finish_editing()}/> } else { <Prose note={note}/> }
  <footer class="row">
    if @is_editing {
      <button class="primary" on.click={finish_editing()}><Icon name={icons.check}/>"Done"</button>
      <p class="hint">"Type [ to link. It's saved as you write."</p>
    } else {
      <button id="edit" on.click={navigation.start_editing(note.id)}>
        <Icon name={icons.pencil}/>"Edit"
      </button>
      <button class="ghost" on.click={dialogs.open(:rename(note.id))}>"Rename"</button>
      <button
        class="ghost"
        disabled={library.notebook.notes.size < 2}
        on.click={dialogs.open(:merge(note.id, none))}
      >
        "Merge"
      </button>
      <button
        class="ghost icon end"
        aria-label="Delete"
        data-tip="Delete"
        on.click={reshape.ask_to_delete(note)}
      >
        <Icon name={icons.trash_2}/>
      </button>
    }
  </footer>
}

// A title that has no note yet still has a page, where its backlinks are.
pub view BlankSheet(title: Title) {
  <header><h1><i>{title.text}</i></h1></header>
  <p class="prose muted">
    "This note isn't written yet. Any links to it will be ready when it is."
  </p>
  <footer class="row">
    <button class="primary" on.click={navigation.write_note(title)}>
      <Icon name={icons.pencil}/>"Write this note"
    </button>
  </footer>
}

view Prose(note: Note) {
  <div class="prose">
    if note.body.text.is_blank() { <i class="muted">"This note is empty."</i> }
    <Passages id={note.id} shown={passages(note.body, suggestions(note, library.name_index))}/>
  </div>
}

view Passages(id: Int, shown: [Passage]) {
  for position, passage in shown key position {
    match passage {
      :words(text) => "{text}"
      :suggestion(text, mention) => {
        // A <button> is a block with no direction, so it would reorder a right-to-left line.
        <span
          role="button"
          tabindex="0"
          data-tip="Make this a link"
          on.click={changes.accept(id, mention)}
          on.keydown.enter.prevent={changes.accept(id, mention)}
          on.keydown.space.prevent={changes.accept(id, mention)}
        >
          {text}
        </span>
      }
      :link(index, title) => {
        place = place_titled(library.notebook, title)
        <a
          href={address.href(place)}
          class.unwritten={place.id is none}
          class.lit={threads.lit.has(index)}
          style.anchor-name="--link-{index}"
          on.pointerenter={threads.light([index])}
          on.pointerleave={threads.light([])}
        >
          {title.text}
        </a>
      }
      :task(task, line) => <TaskLine id={id} task={task} line={line}/>
    }
  }
}

// The words aren't a <label>, since a click on them may be meant for a link or a suggestion.
view TaskLine(id: Int, task: Task, line: [Passage]) {
  live words = words_of(line)

  <input
    type="checkbox"
    aria-label={if @words.is_blank() { "Empty task" } else { @words.trim() }}
    checked={task.is_ticked}
    on.change={changes.set_ticked(id, task.open, checked)}
  />
  <span class="task" class.done={task.is_ticked}><Passages id={id} shown={line}/></span>
}

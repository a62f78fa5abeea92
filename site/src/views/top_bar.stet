// The bar above every screen.
import icons { Icon }
import widgets/combobox
import widgets/menus
import ../rules/search
import ../state/commands
import ../state/dialogs
import ../state/history
import ../state/library
import ../state/navigation
import ./emptying
import ./parts { FoundAs, Quote }
import ./transfer

const most_hits = 8

pub view TopBar() {
  <header class="top">
    <a class="brand" href="#desk"><Icon name={icons.brackets}/>"Notes That Link Back"</a>
    <nav aria-label="Screens">
      <a href="#desk" aria-current={if navigation.screen is :start | :note(_, _) { "page" }}>
        <Icon name={icons.notebook_pen}/>"Desk"
      </a>
      <a href="#map" aria-current={if navigation.screen == :map { "page" }}>
        <Icon name={icons.waypoints}/>"Map"
      </a>
      <a href="#all" aria-current={if navigation.screen == :all_notes { "page" }}>
        <Icon name={icons.list}/>"All notes"
      </a>
      <a href="#loose-ends" aria-current={if navigation.screen == :loose_ends { "page" }}>
        <Icon name={icons.unlink}/>"Loose ends"
      </a>
    </nav>
    <div class="row tools">
      <Finder/>
      <button
        class="ghost icon"
        aria-label="Undo"
        data-tip="Undo"
        disabled={not history.can_undo}
        on.click={commands.run(:undo)}
      >
        <Icon name={icons.undo_2}/>
      </button>
      <button
        class="ghost icon"
        aria-label="Redo"
        data-tip="Redo"
        disabled={not history.can_redo}
        on.click={commands.run(:redo)}
      >
        <Icon name={icons.redo_2}/>
      </button>
      <button class="primary" aria-label="New note" on.click={dialogs.open(:new_note)}>
        <Icon name={icons.plus}/><span class="wide-only">"New note"</span>
      </button>
      <MoreMenu/>
    </div>
  </header>
}

view MoreMenu() {
  <menus.Menu class="ghost icon" aria-label="More">
    view label() { <Icon name={icons.ellipsis}/> }
    <menus.MenuItem on.click={dialogs.open(:help)}>"Help and keys"</menus.MenuItem>
    <menus.MenuItem on.click={dialogs.open(:import_notes)}>"Import…"</menus.MenuItem>
    <menus.MenuItem on.click={transfer.export_notes()}>"Export as Markdown"</menus.MenuItem>
    <menus.MenuItem on.click={emptying.ask_to_empty()}>"Start an empty notebook…"</menus.MenuItem>
  </menus.Menu>
}

view Finder() {
  var typed = ""
  live hits = search.hits(library.notebook, @typed, most_hits)

  fn open(hit: search.Hit) {
    @typed = ""
    navigation.go_to(hit.place)
    Window.focus("app")
  }

  <combobox.Combobox
    id="finder"
    class="finder"
    aria-label="Search"
    placeholder="Search {library.notebook.notes.size.with_noun("note", "notes")}"
    mode={:auto_highlight}
    text={@typed}
    options={@hits}
    on.input={@typed = value}
    on.pick={open(value)}
  >
    view row(hit) {
      <div class="hit">
        <b>{hit.place.title}</b>
        <FoundAs hit={hit}/>
        if hit.sentence is some(sentence) { <Quote sentence={sentence}/> }
      </div>
    }
  </combobox.Combobox>
}

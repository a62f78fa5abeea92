// Every note, in a table.
import extra/data_table
import widgets/relative_time { RelativeTime }
import ../rules/address
import ../rules/overview
import ../rules/trail { Place }
import ../state/library

pub view AllNotes() {
  live columns = [
    data_table.column("title", "Title"),
    data_table.column("opening", "Begins", sortable: false),
    data_table.column("backlinks", "Backlinks", numeric: true, searchable: false),
    data_table.column("cites", "Links to", numeric: true, searchable: false),
    data_table.column("edited", "Edited", searchable: false),
  ]
  live rows = overview.rows(library.notebook)
  live table = data_table.table(@rows, row => "{row.id}", @columns, default_sort: "title")

  <title>"All notes · Notes That Link Back"</title>
  <div class="screen">
    <header>
      <hgroup>
        <h1>"All notes"</h1><p>"Sort by backlinks to see what the notebook turns on."</p>
      </hgroup>
      <data_table.Search table={@table} label="Filter these rows"/>
    </header>
    <div class="index">
      <data_table.Table table={@table} label="Notes">
        view cell(row, field) {
          match field {
            "title" => <a
              class="row-link"
              href={address.href(Place { id: row.id, title: row.title })}
            >
              {row.title}
            </a>
            "opening" => <p class="quote">{row.opening}</p>
            "edited" => <RelativeTime at={row.edited} is_past={true}/>
            else => "{@table.cell_text(row, field)}"
          }
        }
      </data_table.Table>
    </div>
    <data_table.Footer table={@table}/>
  </div>
}

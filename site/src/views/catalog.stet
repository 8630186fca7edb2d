// The whole library, for when the field is empty. Each type is a link that searches for it.
import fields
import extra/data_table
import ../rules/library
import ../rules/spelling
import ../table_place { TablePlace }
import ./type_text { TypeText }

// `drawn` is the type as the table shows it, and `signature` is how she'd type it.
data Listing {
  module: Text,
  name: Text,
  signature: Text,
  drawn: Text,
  summary: Text,
  position: Int,
}

Listing is fields.Fields

fn listing(position: Int) -> Listing {
  entry = library.entries[position]
  Listing {
    module: entry.module,
    name: entry.full_name(),
    signature: spelling.search_for(entry.type),
    drawn: spelling.text(entry.type, spelling.library_names(entry.type)),
    summary: entry.summary,
    position,
  }
}

pub view Catalog() {
  live place = table_place.current
  live listings = List.filled_by(library.entries.size, position => listing(position))
  live columns = [
    data_table.column("name", "Function"),
    data_table.column("module", "Module", filter: true, hidden: true),
    data_table.column("signature", "Type", sortable: false, also_shows: ["drawn"]),
    data_table.column("summary", "What it does", sortable: false),
  ]
  live choices = data_table.column_choices()
  live table = data_table.table(
    @listings,
    row => row.name,
    @columns,
    @place.query,
    choices: @choices,
    on.query: table_place.move_to(TablePlace { ..@place, query: value }),
  )

  // The data table has no handler for its columns, as it has for its query, so these stand in.
  task show_columns {
    restart on @place.columns

    @choices.restore(@place.columns)
  }

  task keep_columns {
    restart on @choices.saved

    table_place.move_to(TablePlace { ..@place, columns: @choices.saved })
  }

  <section class="stack">
    <hgroup>
      <h2>"The library"</h2>
      <p>
        "{library.entries.size} made-up functions in {library.modules.size} modules. Choose a type to search for it."
      </p>
    </hgroup>
    <data_table.Toolbar table={@table}/>
    <data_table.Table table={@table} label="Library">
      view cell(row, field) {
        if field == "signature" {
          offered = library.entries[row.position].type
          <a href="/?q={row.signature}">
            <TypeText whole={offered} names={spelling.library_names(offered)}/>
          </a>
        } else {
          "{@table.cell_text(row, field)}"
        }
      }
    </data_table.Table>
    <data_table.Footer table={@table}/>
  </section>
}

// The dialog that lists the notebook's entries.
import fields
import extra/data_table
import widgets/dialog
import widgets/toasts
import ./entry { Entry }
import ./notebook
import ./own_figure
import ./piece { Piece }
import ./plane
import ./recipe { Recipe }

data Row { key: Text, piece: Text, name: Text, generation: Int, pieces: Int }
pub Row is fields.Fields

fn row_of(key: Str, kept: Entry) -> Row {
  recipe = kept.specimen.recipe
  Row {
    key,
    piece: "{recipe.sticks.size.with_noun("stick", "sticks")} on {recipe.lattice.label.lower_ascii()}",
    name: kept.name,
    generation: recipe.generation,
    pieces: kept.specimen.pieces(),
  }
}

pub fn unreadable_text() -> Text {
  "{notebook.unreadable.size.with_noun("entry", "entries")} in the notebook couldn't be read."
}

pub view EntryList(on.close) {
  var query = data_table.Query { page_size: 50 }
  live columns = [
    data_table.column("name", "Name", sortable: false),
    data_table.column("piece", "Piece", sortable: false, searchable: false),
    data_table.column(
      "generation",
      "Generation",
      sortable: false,
      numeric: true,
      searchable: false,
    ),
    data_table.column("pieces", "Pieces", sortable: false, numeric: true, searchable: false),
    data_table.Column {
      ..data_table.actions_column("Actions", width: 230),
      cell_class: "entry-actions",
    },
  ]
  live rows = notebook.entries.map(((key, kept)) => row_of(key, kept))
  live table = data_table.table(@rows, row => row.key, @columns, @query, on.query: @query = value)

  <dialog.Dialog aria-label="Notebook" on.close={on.close()}>
    <div class="stack notebook" tabindex="-1">
      <header>
        <h2 tabindex="-1" autofocus>"Notebook"</h2>
        <data_table.Search table={@table} label="Find a name"/>
        <button on.click={on.close()}>"Close"</button>
      </header>
      if not notebook.unreadable.is_empty() {
        <p class="unreadable">
          {unreadable_text()}
          <button
            class="small"
            on.click={await notebook.delete(notebook.unreadable, "what can't be read")}
          >
            "Delete what can't be read"
          </button>
        </p>
      }
      <data_table.Table table={@table} label="Entries" empty="Nothing has been kept yet.">
        view cell(row, field) {
          kept = notebook.find(row.key) else return
          match field {
            "piece" => <Thumbnail recipe={kept.specimen.recipe} label={row.piece}/>
            "name" => <span class="name">{row.name}</span>
            "generation" => "{row.generation.with_commas()}"
            "pieces" => "{row.pieces.with_commas()}"
            else => <Actions id={row.key} kept={kept} on.close={on.close()}/>
          }
        }
      </data_table.Table>
      if @rows.size > 50 { <data_table.Footer table={@table}/> }
    </div>
  </dialog.Dialog>
}

view Actions(id: Str, kept: Entry, on.close) {
  live is_compared = notebook.compared_key == id

  fn put_on_table() {
    experiment = kept.specimen.recipe.grow() else {
      toasts.show("“{kept.name}” couldn't be read.", kind: :error)
      return
    }

    own_figure.open(experiment)
    on.close()
  }

  fn toggle_comparing() {
    if @is_compared { return notebook.compare(none) }
    notebook.compare(id)
    Window.scroll_into_view("skyline")
    on.close()
  }

  <div class="actions">
    <button class="small" aria-label="Open {kept.name}" on.click={put_on_table()}>"Open"</button>
    <button
      class="small"
      aria-label="Compare {kept.name}"
      aria-pressed={@is_compared}
      on.click={toggle_comparing()}
    >
      "Compare"
    </button>
    <button
      class="ghost small"
      aria-label="Delete {kept.name}"
      on.click={await notebook.delete([id], "“{kept.name}”")}
    >
      "Delete"
    </button>
  </div>
}

view Thumbnail(recipe: Recipe, label: Str) {
  piece = Piece(recipe.lattice, recipe.sticks, recipe.capped)
  half = max(plane.reach(piece), 1) + 0.3

  <svg
    class="thumbnail"
    viewBox="{-half} {-half} {2 * half} {2 * half}"
    role="img"
    aria-label={label}
  >
    for i, stick in piece.sticks key i {
      from = plane.position(piece.lattice, stick.from)
      to = plane.position(piece.lattice, stick.to)
      <line x1={from.x} y1={from.y} x2={to.x} y2={to.y}/>
    }
    for end in piece.ends key end.at {
      at = plane.position(piece.lattice, end.at)
      <circle cx={at.x} cy={at.y} r={half / 8}/>
    }
  </svg>
}

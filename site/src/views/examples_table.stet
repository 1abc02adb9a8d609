// The examples on show, each with the heap that it lands in.
import browser
import fields
import icons { Icon }
import extra/data_table { DataTable }

import ../bench
import ../mixing
import ../notebook
import ../rules/listing
import ../rules/score { Score }
import ../rules/wash { heap_of }

// The table sorts by `score`. It searches `written_score`, which has no spare zeros to match.
data Row {
  position: Size,
  name: Text,
  score: Score,
  written_score: Text,
  answer: Text,
  heap: Text,
  is_mistake: Bool,
}

Row is fields.Fields

const columns: List<data_table.Column> = [
  data_table.column("name", "Example", cell_class: "wrap"),
  data_table.column("score", "Test score", searchable: false, also_shows: ["written_score"]),
  data_table.column("answer", "Truth"),
  data_table.column("heap", "Lands in", filter: true),
]

const own_columns = columns + [data_table.actions_column("Remove")]

// While the heaps are mixed, the rows don't hold the truth, so sorting or searching can't show it.
fn row_at(position: Size) -> Row {
  example = bench.entries[position]
  heap = heap_of(example.pebble(), bench.cutoff)
  name = if example.name.is_empty() { "Pebble {position + 1}" } else { example.name }
  pool = if heap.is_in_pan { "The pan" } else { "Downstream" }
  row = Row {
    position,
    name,
    score: example.score,
    written_score: score.text(example.score),
    answer: "?",
    heap: pool,
    is_mistake: false,
  }

  if not mixing.is_separated { return row }
  Row {
    ..row,
    answer: if example.is_gold { "Gold" } else { "Pyrite" },
    heap: heap.label,
    is_mistake: heap.is_mistake(),
  }
}

fn download() {
  // Excel needs the byte-order mark to read names that aren't in ASCII.
  Files.download(File(["\u{feff}{listing.write(bench.entries)}"], "examples.csv"))
}

// Each source and each round gets a new table, so that no earlier search hides some of its
// examples.
pub view ExamplesTable() {
  if not bench.entries.is_empty() { <Table key="{bench.source.name} {mixing.round}"/> }
}

view Table() {
  live rows = List.filled_by(bench.entries.size, position => row_at(position))
  live is_own = bench.source == :examples
  live table =
    data_table.table(@rows, row => "{row.position}", if @is_own { own_columns } else { columns })

  // The focus goes on to the row that moves up.
  fn remove(position: Size) {
    place = @table.positions.find(position) else panic("its button was on this page")
    notebook.remove(position)
    if @table.positions.get(place) is some(next) { Window.focus("remove-{next}") }
  }

  <section class="examples" aria-label="Table of examples" tabindex="-1">
    <h2>"Where each example lands"</h2>
    <DataTable table={@table} label="Examples">
      view cell(row, field) {
        match field {
          "score" => "{row.written_score}"
          "heap" => <span class.mistake={row.is_mistake}>{row.heap}</span>
          "actions" => <RemoveButton row={row} on.remove={remove(row.position)}/>
          else => "{@table.cell_text(row, field)}"
        }
      }
      view buttons() {
        <button on.click={download()}><Icon name={icons.download}/>"Download"</button>
        if @is_own {
          <button on.click={bench.start_over_with([])}>"Remove all"</button>
        }
      }
    </DataTable>
  </section>
}

// The next example takes over a removed one's row. The key gives it a new button, so that the page
// drops the rest of a double click or tap.
view RemoveButton(row: Row, on.remove) {
  <button
    key={bench.entries.size}
    id="remove-{row.position}"
    class="icon ghost small"
    aria-label="Remove {row.name}"
    on.click={on.remove()}
  >
    <Icon name={icons.x}/>
  </button>
}

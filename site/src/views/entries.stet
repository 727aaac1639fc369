// The entries of the cellar book that the wine in focus passed through, and its write-offs.
import fields { Fields }
import time { Date }
import extra/data_table { Query, column }
import ../estate { Vessel }
import ../figures
import ../mentions { vessels_in }
import ../narration
import ../replay
import ../selection

data Row { step: Int, date: Date, sentence: Text, note: Text, liters: F64 }
Row is Fields

fn Row.names(self, vessel: Vessel) -> Bool {
  vessels_in(@sentence).has(vessel) or vessels_in(@note).has(vessel)
}

fn row_for(index: Int, liters: F64) -> Row {
  step = replay.steps[index]
  Row {
    step: index,
    date: step.entry.date,
    sentence: narration.describe(step),
    note: step.entry.note,
    liters,
  }
}

pub view Entries() {
  var query = Query { page_size: 10 }

  live carrying = selection.legs.map(leg => row_for(leg.step, leg.liters()))
  live write_offs = selection.chosen.write_offs(replay.steps).map(step => row_for(step, 0.0))
  live rows = (@carrying + @write_offs).sorted_by(row => row.step)

  // The table looks for each word by itself, and would find the 1 of "Tank 1" in any date.
  live sought = vessels_in(@query.search)
  live naming = @rows.filter(row => @sought.all(vessel => row.names(vessel)))

  live columns = [
    column("date", "Date"),
    column("sentence", "Entry", sortable: false, cell_class: "wrap", also_shows: ["note"]),
    column("liters", "Carried", searchable: false),
  ]
  live table =
    data_table.table(@naming, row => "{row.step}", @columns, @query, on.query: @query = value)

  task back_to_first_page {
    restart on selection.chosen

    @query = @query.with_page(1)
  }

  <section id="entries" class="sheet" aria-labelledby="entries-title">
    <header>
      <hgroup>
        <h2 id="entries-title">"The cellar book"</h2>
        <p>
          if selection.chosen == :estate {
            "Click an entry to go to that day"
          } else {
            "Every entry that carried some of {selection.title}"
            if not @write_offs.is_empty() { ", and its write-offs" }
          }
        </p>
      </hgroup>
      <data_table.Search table={@table} label="Search the book"/>
    </header>
    <data_table.Table table={@table} label="Entries" empty="No entry has carried any of it.">
      view cell(row, field) { <Cell row={row} field={field}/> }
    </data_table.Table>
    <data_table.Footer table={@table}/>
  </section>
}

view Cell(row: Row, field: Str) {
  match field {
    "date" => <button
      class="plain row-link"
      aria-current={row.step == replay.position}
      on.click={replay.go_to(row.step)}
    >
      {figures.date(row.date)}
    </button>
    "sentence" => <span class.muted={row.step > replay.position}>
      <span class="sentence">{row.sentence}</span>
      if not row.note.is_empty() { <em>{row.note}</em> }
    </span>
    else => "{figures.liters(row.liters)}"
  }
}

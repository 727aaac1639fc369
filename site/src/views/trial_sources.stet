// What each other vessel holds, what it may give to a trial, and what stops more going in.
import fields { Fields }
import locale
import extra/data_table { column }
import ../allowance { Allowance, Stop }
import ../bench
import ../estate { Grape, Vessel }
import ../figures
import ../house_rules
import ../tally { Tally }
import ../trial { Trial }

data Row { source: Vessel, held: Int, range: Text, reason: Text, least: Int?, most: Int? }
Row is Fields

fn row_for(trial: Trial, source: Vessel, allowance: Allowance?) -> Row {
  (range, reason) = describe(trial, source, allowance)
  held = trial.cellar().held(source)
  Row { source, held, range, reason, least: allowance?.least, most: allowance?.most }
}

fn describe(trial: Trial, source: Vessel, found: Allowance?) -> (Text, Text) {
  allowance = found else {
    is_full = trial.cellar().room(trial.into) == 0
    return ("No amount would do", if is_full { "{trial.into.label} is full" } else { "" })
  }

  (least, most) = (figures.exact_liters(allowance.least), figures.exact_liters(allowance.most))
  stops = locale.list(allowance.stops.map(it => name_of(it, source, trial.into)))
  (
    if allowance.least == 1 { "Up to {most}" } else { "From {least} to {most}" },
    "Stopped by {stops}",
  )
}

fn name_of(stop: Stop, source: Vessel, into: Vessel) -> Text {
  match stop {
    :verdict(demand) => {
      names = locale.list(demand.origins.map(it => it.label()))
      "{names}{if demand.origins.size > 1 { " together" } else { "" }} ({demand.threshold}%)"
    }
    :full => "{into.label} being full"
    :runs_out => "{source.label} running out"
  }
}

pub view Sources(trial: Trial) {
  live rows = trial.sources()
    .map(it => row_for(trial, it, trial.allowance(it, bench.named, house_rules.thresholds)))
  live columns = [
    column("source", "Source", sortable: false),
    column("range", "May give", sortable: false, cell_class: "wrap"),
    column("buttons", "Pour", has_data: false),
  ]
  live table = data_table.table(@rows, row => row.source.name, @columns)

  <data_table.Table id="sources" class="compact" table={@table} label="Sources" cards={false}>
    view cell(row, field) { <Cell row={row} field={field} trial={trial}/> }
  </data_table.Table>
}

view Cell(row: Row, field: Str, trial: Trial) {
  match field {
    "source" => <span>
      <span class="source">{row.source.label}</span>
      <small>{figures.exact_liters(row.held)}</small>
      // A source's mixture never changes, and its real wine rounds just as it does in the chart.
      if trial.start.wines.get(row.source) is some(wine) { <Grapes contents={Tally.of(wine)}/> }
    </span>
    "range" => <span>
      <b class="range" class.none={row.most is none}>{row.range}</b>
      <small class="reason">{row.reason}</small>
    </span>
    else => if (row.least, row.most) is (some(least), some(most)) {
      <span class="buttons">
        <PourButton name="Least" source={row.source} volume={least}/>
        <PourButton name="Most" source={row.source} volume={most}/>
      </span>
    }
  }
}

view Grapes(contents: Tally) {
  <ul class="grapes">
    for grape in Grape.all {
      share = contents.share(:grape(grape))
      if share > 0.0 { <li>"{grape.label} {figures.percent(share)}"</li> }
    }
  </ul>
}

// The button may go with its pour, and on a phone the blend is out of sight, so the focus goes
// there.
view PourButton(name: Str, source: Vessel, volume: Int) {
  <button
    class="small"
    aria-label="Pour the {name.lower_ascii()} from {source.label}"
    on.click={if bench.pour(source, volume) { Window.focus("blend") }}
  >
    {name}
  </button>
}

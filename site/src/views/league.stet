// The plots side by side, to see which pay their way.
import fields { Fields }
import extra/data_table { column }
import ../account { Account }
import ../cellar { Euros }
import ../estate { Plot }
import ../figures
import ../focus { Focus }
import ../replay
import ../selection

// `per_liter` is what each bottled liter earned, and is none until there is one.
data Standing {
  plot: Plot,
  name: Text,
  bottled: F64,
  per_liter: Euros?,
  earned: Euros,
  cost: Euros,
  profit: Int,
  per_hectare: Int,
}

Standing is Fields

fn standing(plot: Plot, account: Account, per_liter: Euros?) -> Standing {
  (bottled, earned, profit) = (account.bottled(), account.earned(), account.profit())
  per_hectare = figures.whole(F64(profit) / plot.hectares)
  Standing {
    plot,
    name: plot.label,
    bottled,
    per_liter,
    earned,
    cost: account.cost,
    profit,
    per_hectare,
  }
}

pub view League() {
  live standings =
    Plot.all.map(plot => standing(plot, replay.plot_accounts[plot], replay.per_liter.get(plot)))
  live widest = max(@standings.map(it => it.per_hectare.abs()).max() else 0, 1)
  live columns = [
    column("name", "Plot"),
    column("bottled", "Bottled"),
    column("per_liter", "A liter earns"),
    column("earned", "Earned"),
    column("cost", "Cost to grow"),
    column("profit", "Profit"),
    column("per_hectare", "Profit a hectare"),
  ]
  live table = data_table.table(@standings, it => it.name, @columns, default_sort: "-per_hectare")

  <section id="league" class="sheet" aria-labelledby="league-title">
    <header>
      <h2 id="league-title">"Which plots pay their way?"</h2>
      <p>"Sales are shared by volume. Juice in the cellar isn't counted as a cost yet."</p>
    </header>
    <data_table.Table table={@table} label="Plots" class="pin-first" cards={false}>
      view cell(row, field) { <Cell row={row} field={field} widest={@widest}/> }
    </data_table.Table>
  </section>
}

view Cell(row: Standing, field: Str, widest: Int) {
  live target = Focus.origin(:plot(row.plot))

  match field {
    "name" => <button
      class="plain row-link"
      aria-current={selection.chosen == @target}
      on.click={selection.toggle(@target)}
    >
      <i class="swatch" style.background-color={row.plot.color}></i>
      {row.name}
    </button>
    "bottled" => "{figures.liters(row.bottled)}"
    "per_liter" => if row.per_liter is some(euros) { "€{euros}" } else { "–" }
    "earned" => "{figures.euros(row.earned)}"
    "cost" => "{figures.euros(row.cost)}"
    "profit" => <b class.loss={row.profit < 0}>{figures.profit(row.profit)}</b>
    else => <span class="per-hectare" class.loss={row.profit < 0}>
      <span class="axis wide-only">
        <i style.width="{50 * row.per_hectare.abs() / widest}%"></i>
      </span>
      <span class="amount">{figures.profit(row.per_hectare)}</span>
    </span>
  }
}

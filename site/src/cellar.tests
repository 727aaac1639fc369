import ./estate { Plot }

const chapel = Harvest { plot: :chapel_hill, year: 2021 }
const windmill = Harvest { plot: :windmill, year: 2021 }
const plain_label = Label { name: "Red", price: 10.00, named: [] }

fn chapel_share(wine: Wine) -> F64 { wine.mixture.value.shares.get(chapel) else 0.0 }

test "wine keeps the mixture that its vessel had when it was drawn" {
  var cellar = Cellar()
  _ = cellar.transfer(:press(chapel, 0.00), :vessel(:tank_1), 300_000)
  before = cellar.transfer(:vessel(:tank_1), :vessel(:keg), 150_000)
  _ = cellar.transfer(:press(windmill, 0.00), :vessel(:tank_1), 50_000)
  after = cellar.transfer(:vessel(:tank_1), :vessel(:keg), 150_000)
  bottled = cellar.transfer(:vessel(:keg), :bottles(plain_label), 75_000)
  _ = cellar.transfer(:vessel(:keg), :lost(:evaporation), 1500)

  expect [before, after, bottled].map(chapel_share) == [1.0, 0.75, 0.875]
  expect (cellar.pressed, cellar.bottled, cellar.lost) == (350_000, 75_000, 1500)
  expect cellar.in_vessels() == 273_500
}

test "a vessel can be filled and emptied to the last drop, and no further" {
  var cellar = Cellar()
  _ = cellar.transfer(:press(chapel, 0.00), :vessel(:keg), 300_000)
  expect cellar.transfer(:press(chapel, 0.00), :vessel(:keg), 1) fails Refusal.too_full(:keg, 0)
  expect cellar.transfer(:vessel(:keg), :lost(:lees), 300_001) fails Refusal.too_little(
    :keg,
    300_000,
  )
  _ = cellar.transfer(:vessel(:keg), :lost(:lees), 300_000)
  expect cellar.wines.is_empty()
}

test "an emptied vessel leaves no trace in the next wine" {
  var cellar = Cellar()
  _ = cellar.transfer(:press(chapel, 0.00), :vessel(:keg), 1000)
  _ = cellar.transfer(:vessel(:keg), :lost(:spillage), 1000)
  _ = cellar.transfer(:press(windmill, 0.00), :vessel(:keg), 1000)
  expect chapel_share(cellar.transfer(:vessel(:keg), :bottles(plain_label), 750)) == 0.0
}

type Pick = Int where 0 <= it <= 2
type Volume = Int where 1 <= it <= 150_000
type Move = press(Pick, Pick, Volume) | pour(Pick, Pick, Volume) | spill(Pick, Volume)

// The plain model is a table of milliliters, with a row for each vessel and a column for each plot.
test "any run of moves gives the mixtures that a plain model does" (moves: List<Move>) {
  vessels: List<Vessel> = [:keg, :barrel_1, :barrel_2]
  var cellar = Cellar(), model = List.filled(3, List.filled(3, 0.0))
  for move in moves {
    match move {
      :press(plot, to, volume) => {
        harvest = Harvest { plot: Plot.all[plot], year: 2021 }
        _ = cellar.transfer(:press(harvest, 0.00), :vessel(vessels[to]), volume) catch _ {
          continue
        }

        model[to][plot] += F64(volume)
      }
      :pour(from, to, volume) => {
        if from == to { continue }
        _ = cellar.transfer(:vessel(vessels[from]), :vessel(vessels[to]), volume) catch _ {
          continue
        }

        for plot, drawn in draw_from(edit model[from], volume) { model[to][plot] += drawn }
      }
      :spill(from, volume) => {
        _ = cellar.transfer(:vessel(vessels[from]), :lost(:spillage), volume) catch _ { continue }
        _ = draw_from(edit model[from], volume)
      }
    }
  }

  for row, vessel in vessels {
    for plot, expected in model[row] {
      share = cellar.wines
          .get(vessel)?.mixture.shares
          .get(Harvest { plot: Plot.all[plot], year: 2021 })
        else 0.0
      expect (share * F64(cellar.held(vessel)) - expected).abs() < 0.001
    }
  }
}

fn draw_from(edit row: List<F64>, volume: Int) -> List<F64> {
  total = row.sum()
  drawn = row.map(held => held * F64(volume) / total)
  for plot, amount in drawn { row[plot] -= amount }
  drawn
}

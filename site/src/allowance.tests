import ./estate { Origin }
import ./history
import ./label { Thresholds }

const viognier: List<Origin> = [:grape(:viognier)]

// Tank 6 holds 1,500 L. Each pressing is its liters, its plot and its vessel.
fn from_keg(pressings: [(Str, Str, Str)], named: [Origin], grape: Int = 85) -> Allowance? {
  text = pressings.map(it => "2027-09-01 press {it.0} L from {it.1} into {it.2} costing 0")
  cellar = history.replay(text.join("\n")).last()?.after else panic("a book has a step")
  find(cellar, :keg, :tank_6, label.demands(named, Thresholds { grape }))
}

fn viognier_at(threshold: Int) -> Stop { :verdict(Demand { origins: viognier, threshold }) }

test "a verdict, a full vessel and an empty source can all stop the same milliliter" {
  pressings = [("1275", "North Slope", "Tank 6"), ("225", "Almond Grove", "Keg")]
  expect from_keg(pressings, viognier)
    == Allowance { least: 1, most: 225_000, stops: [viognier_at(85), :full, :runs_out] }
  expect from_keg(pressings, []) == Allowance { least: 1, most: 225_000, stops: [:full, :runs_out] }
}

test "a wine that's exactly at its threshold takes nothing poorer, and all of its equal" {
  held = [("85", "North Slope", "Tank 6"), ("15", "Windmill", "Tank 6")]
  expect from_keg(held + [("84.999", "North Slope", "Keg"), ("15", "Windmill", "Keg")], viognier)
    is none
  expect from_keg(held + [("17", "North Slope", "Keg"), ("3", "Windmill", "Keg")], viognier)
    == Allowance { least: 1, most: 20_000, stops: [:runs_out] }
}

test "a rescue may take a source's very last milliliter" {
  held = ("15", "Windmill", "Tank 6")
  expect from_keg([held, ("85", "North Slope", "Keg")], viognier)
    == Allowance { least: 85_000, most: 85_000, stops: [:runs_out] }
  expect from_keg([held, ("84.999", "North Slope", "Keg")], viognier) is none
}

test "two verdicts may leave one amount between them, or none" {
  plots: List<Origin> = [:plot(:north_slope), :plot(:windmill)]
  text = """
    2027-09-01 press 100 L from North Slope into Tank 6 costing 0
    2027-09-01 press 300 L from Windmill into Keg costing 0
    """
  cellar = history.replay(text)[1].after
  found = find(cellar, :keg, :tank_6, label.demands(plots, Thresholds { plot: 50 }))
  expect found.map(it => (it.least, it.most)) == (100_000, 100_000)
  expect find(cellar, :keg, :tank_6, label.demands(plots, Thresholds { plot: 51 })) is none
}

test "at 100%, no amount washes out a milliliter of something else" {
  pressings = [("0.001", "Windmill", "Tank 6"), ("300", "North Slope", "Keg")]
  expect from_keg(pressings, viognier, grape: 100) is none
  expect from_keg(pressings, viognier, grape: 99)?.least == 99
}

test "an empty vessel takes all of a wine that passes, and a full one takes nothing" {
  keg = ("300", "North Slope", "Keg")
  expect from_keg([keg], viognier) == Allowance { least: 1, most: 300_000, stops: [:runs_out] }
  expect from_keg([keg], [:grape(:syrah)]) is none
  expect from_keg([keg, ("1500", "North Slope", "Tank 6")], []) is none
}

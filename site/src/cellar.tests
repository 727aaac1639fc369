const chapel = Lot { plot: :chapel_hill, year: 2021 }
const windmill = Lot { plot: :windmill, year: 2021 }
const plain_label = Label { name: "Red", price: 10.00, named: [] }

fn chapel_share(wine: Wine) -> F64 { wine.mixture.value.shares.get(chapel) else 0.0 }

test "wine keeps the mixture that its vessel had when it was drawn" {
  var cellar = Cellar()
  _ = cellar.transfer(:press(chapel, 0.00), :vessel(:tank_1), 300_000)
  before = cellar.transfer(:vessel(:tank_1), :vessel(:keg), 150_000)
  _ = cellar.transfer(:press(windmill, 0.00), :vessel(:tank_1), 50_000)
  after = cellar.transfer(:vessel(:tank_1), :vessel(:keg), 150_000)
  bottled = cellar.transfer(:vessel(:keg), :bottles(plain_label), 75_000)
  _ = cellar.transfer(:vessel(:keg), :lost(:evaporation), 1500)

  expect [before, after, bottled].map(chapel_share) == [1.0, 0.75, 0.875]
  expect (cellar.pressed, cellar.bottled, cellar.lost) == (350_000, 75_000, 1500)
  expect cellar.in_vessels() == 273_500
}

test "a vessel can be filled and emptied to the last drop, and no further" {
  var cellar = Cellar()
  _ = cellar.transfer(:press(chapel, 0.00), :vessel(:keg), 300_000)
  expect cellar.transfer(:press(chapel, 0.00), :vessel(:keg), 1) fails Refusal.too_full(:keg, 0)
  expect cellar.transfer(:vessel(:keg), :lost(:lees), 300_001) fails Refusal.too_little(
    :keg,
    300_000,
  )
  _ = cellar.transfer(:vessel(:keg), :lost(:lees), 300_000)
  expect cellar.wines.is_empty()
}

test "an emptied vessel leaves no trace in the next wine" {
  var cellar = Cellar()
  _ = cellar.transfer(:press(chapel, 0.00), :vessel(:keg), 1000)
  _ = cellar.transfer(:vessel(:keg), :lost(:spillage), 1000)
  _ = cellar.transfer(:press(windmill, 0.00), :vessel(:keg), 1000)
  expect chapel_share(cellar.transfer(:vessel(:keg), :bottles(plain_label), 750)) == 0.0
}

const chapel = Harvest { plot: :chapel_hill, year: 2021 }
const terrace = Harvest { plot: :stone_terrace, year: 2022 }
const windmill = Harvest { plot: :windmill, year: 2022 }

fn is_exactly(mixture: Mixture, origin: Origin, numerator: Int, denominator: Int) -> Bool {
  mixture.part(origin).mul(nat(denominator)) == mixture.whole.mul(nat(numerator))
}

test "a blend is weighted by volume, and can be read by plot, grape or year" {
  syrah = blend(Mixture.of(chapel), 300, Mixture.of(terrace), 100)
  mixed = blend(syrah, 200, Mixture.of(windmill), 100)
  expect is_exactly(mixed, :plot(:chapel_hill), 1, 2)
  expect is_exactly(mixed, :plot(:stone_terrace), 1, 6)
  expect is_exactly(mixed, :plot(:old_vines), 0, 1)
  expect is_exactly(mixed, :grape(:syrah), 2, 3)
  expect is_exactly(mixed, :year(2022), 1, 2)
  expect mixed.shares.values() == [0.5, 1.0 / 6.0, 1.0 / 3.0]
}

test "blending related wines again and again stays exact, and the fractions stay short" {
  var a = blend(Mixture.of(chapel), 1, Mixture.of(windmill), 2)
  var b = blend(Mixture.of(terrace), 5, Mixture.of(windmill), 10)
  for round in 0..100 {
    a = blend(a, 584_321 + round, b, 15_679)
    b = blend(b, 271_828, a, 31_415 + round)
  }

  expect is_exactly(a, :grape(:syrah), 1, 3)
  expect b.whole.bit_length() <= 200 * 20
}

test "a trace that's too small for a float still has a share" {
  var wine = Mixture.of(chapel)
  for _ in 0..60 { wine = blend(wine, 1, Mixture.of(windmill), 7_999_999) }
  expect 0.0 < wine.shares[chapel] < 1e-18 and wine.shares[windmill] == 1.0
}

// That a margin, which is worked out before a pour, gives the verdict on the wine that's then made.
part of allowance

pub proof fn margins_foretell(
  before: Cellar,
  from: Vessel,
  into: Vessel,
  wine: Wine,
  after: Cellar,
  demand: Demand,
) {
  require is_transfer(before, :vessel(from), :vessel(into), wine, after)
  claim after.wines.get(into) is some(mixed)
    and would_meet(before, from, into, wine.volume, demand)
      == (surplus_of(demand, mixed.mixture.value) >= 0)

  held = before.wines.get(into) else return
  surpluses_blend(
    after.wines[into].mixture.value,
    held.mixture.value,
    held.volume,
    wine.mixture.value,
    wine.volume,
    demand,
  )
}

proof fn surpluses_blend(
  mixed: Mixture,
  a: Mixture,
  a_volume: Int,
  b: Mixture,
  b_volume: Int,
  demand: Demand,
) {
  require a_volume > 0 and b_volume > 0 and is_blend(mixed, a, a_volume, b, b_volume)
  claim (surplus_of(demand, mixed) >= 0)
    == (a_volume * surplus_of(demand, a) * b.whole.value()
        + b_volume * surplus_of(demand, b) * a.whole.value()
      >= 0)

  sums_blend(mixed, a, a_volume, b, b_volume, demand.origins)
  prove (a_volume + b_volume) * surplus_of(demand, mixed) * a.whole.value() * b.whole.value()
    == (
      a_volume * surplus_of(demand, a) * b.whole.value()
        + b_volume * surplus_of(demand, b) * a.whole.value()
    ) * mixed.whole.value()
}

proof fn sums_blend(
  mixed: Mixture,
  a: Mixture,
  a_volume: Int,
  b: Mixture,
  b_volume: Int,
  origins: [Origin],
) {
  require is_blend(mixed, a, a_volume, b, b_volume)
  claim (a_volume + b_volume) * origins.sum(it => part_from(mixed, it)) * a.whole.value()
      * b.whole.value()
    == (
      a_volume * origins.sum(it => part_from(a, it)) * b.whole.value()
        + b_volume * origins.sum(it => part_from(b, it)) * a.whole.value()
    ) * mixed.whole.value()

  if origins.size > 0 {
    sums_blend(mixed, a, a_volume, b, b_volume, origins[..origins.size - 1])
  }
}

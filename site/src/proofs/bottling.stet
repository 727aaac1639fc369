// Sharing by the rounded weights is as good as sharing by the exact parts.
part of bottling

proof fn split_is_fair(mixture: Mixture, sales: Int, shares: [Euros]) {
  spec harvests = mixture.parts.keys()
  spec weights = mixture.weights.values()
  spec whole = mixture.whole.value()

  require sales >= 0 and shares.size == weights.size
  require every i, share in shares {
    (share.units * weights.sum() - sales * weights[i]).abs() < weights.sum()
  }

  claim every i, share in shares {
    is_fair(share.units, sales, part_of(mixture.parts, harvests[i]), whole, harvests.size)
  } by {
    spec part = part_of(mixture.parts, harvests[i])
    weights_add_up(mixture)
    prove is_weight(weights[i], part, whole)
    fair_by_weight(share.units, sales, part, whole, harvests.size, weights[i], weights.sum())
  }
}

proof fn fair_by_weight(
  cents: Int,
  sales: Int,
  part: Int,
  whole: Int,
  harvests: Int,
  weight: Int,
  total: Int,
) {
  require sales >= 0 and 0 <= part <= whole and whole > 0 and harvests > 0
  require is_weight(weight, part, whole) and full_weight <= total <= full_weight + harvests
  require (cents * total - sales * weight).abs() < total
  claim is_fair(cents, sales, part, whole, harvests)

  spec gap = weight * whole * full_weight - part * full_weight * total
  prove gap <= whole * total
  prove part * (total - full_weight) <= whole * harvests
  prove gap >= -whole * total * harvests
  prove (sales * gap).abs() <= sales * whole * total * harvests

  // The error is what the split by weights made, plus what rounding those weights did.
  prove (cents * whole - sales * part) * full_weight * total
    == (cents * total - sales * weight) * whole * full_weight + sales * gap
  prove (cents * whole - sales * part).abs() * full_weight * total
    < whole * (full_weight + sales * harvests) * total
}

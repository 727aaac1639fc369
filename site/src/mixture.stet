// What a wine is made of, in exact fractions.
//
// With floats or whole milliliters, every transfer would nudge the mixture, and a wine that's
// blended to exactly 85% could reach the bottle at 84.9999%. So nothing here is ever rounded.
import big { Nat }
import ./estate { Grape, Harvest, Origin, origins_of }

part proofs/mixture

// The weight of a whole wine. It's finer than a float, so that a weight loses nothing that shows.
pub const full_weight = 1 << 62

// A harvest's share of the mixture is its part divided by the whole. `weights` has those quotients
// as whole numbers, for sharing money, and `shares` has them as floats, for the charts. No blend or
// label is ever worked out from either.
pub type Mixture {
  pub readonly parts: Map<Harvest, Nat>,
  pub readonly whole: Nat,
  pub readonly weights: Map<Harvest, Int>,
  pub readonly shares: Map<Harvest, F64>,
}
  claim @whole.value() > 0
  claim @whole.value() == total(@parts)
  claim @weights.keys() == @parts.keys() and @shares.keys() == @parts.keys()
  claim every harvest, weight in @weights {
    is_weight(weight, part_of(@parts, harvest), @whole.value())
  }
  claim every harvest, share in @shares { share == F64(@weights[harvest]) / F64(full_weight) }

// Whether `weight` is part / whole of the full weight. It's rounded up, so no trace of wine
// vanishes.
pub spec fn is_weight(weight: Int, part: Int, whole: Int) -> Bool {
  (weight - 1) * whole < part * full_weight <= weight * whole
}

pub spec fn total(parts: Map<Harvest, Nat>) -> Int { parts.values().sum(part => part.value()) }

pub spec fn part_of(parts: Map<Harvest, Nat>, harvest: Harvest) -> Int {
  if parts.get(harvest) is some(part) { part.value() } else { 0 }
}

pub fn Mixture.of(harvest: Harvest) -> Mixture {
  claim part_of(result.parts, harvest) == result.whole.value()

  var parts = Map<Harvest, Nat>()
  parts[harvest] = nat(1)
  from_parts(parts, nat(1))
}

// Whether each harvest's volume in `mixed` is its volume in `a` plus its volume in `b`. That's
// volume × part / whole for each of the three, multiplied through so that nothing is divided.
pub spec fn is_blend(mixed: Mixture, a: Mixture, a_volume: Int, b: Mixture, b_volume: Int) -> Bool {
  every harvest: Harvest {
    (a_volume + b_volume) * part_of(mixed.parts, harvest) * a.whole.value() * b.whole.value()
      == (
        a_volume * part_of(a.parts, harvest) * b.whole.value()
          + b_volume * part_of(b.parts, harvest) * a.whole.value()
      ) * mixed.whole.value()
  }
    // The same then goes for each plot, grape and year.
    and every origin: Origin {
      (a_volume + b_volume) * part_from(mixed, origin) * a.whole.value() * b.whole.value()
        == (
          a_volume * part_from(a, origin) * b.whole.value()
            + b_volume * part_from(b, origin) * a.whole.value()
        ) * mixed.whole.value()
    }
}

pub fn blend(a: Mixture, a_volume: Int, b: Mixture, b_volume: Int) -> Mixture {
  require a_volume > 0 and b_volume > 0
  claim is_blend(result, a, a_volume, b, b_volume)

  (a_scale, b_scale) = to_common_multiple(a.whole, b.whole)
  a_factor = a_scale.mul(nat(a_volume))
  b_factor = b_scale.mul(nat(b_volume))
  var parts = Map<Harvest, Nat>()
  add_parts(edit parts, a.parts, a_factor)
  add_parts(edit parts, b.parts, b_factor)
  mixed = from_parts(parts, a.whole.mul(a_factor).add(b.whole.mul(b_factor)))

  // Without this step, the proof takes a long search.
  proof scaled_parts_blend(mixed, a, a_volume, a_factor.value(), b, b_volume, b_factor.value())
  mixed
}

// Returns what to multiply each number by to make the two equal. Using the least such factors
// stops the fractions from doubling in length whenever two related wines meet.
pub fn to_common_multiple(a: Nat, b: Nat) -> (Nat, Nat) {
  proved require a.value() > 0 and b.value() > 0
  claim result.0.value() * a.value() == result.1.value() * b.value()
  claim result.0.value() > 0 and result.1.value() > 0

  // The library's gcd isn't proved, so it's only used once it's seen to divide both.
  divisor = a.gcd(b)
  (some(a_split), some(b_split)) = (a.div_rem(divisor), b.div_rem(divisor)) else return (b, a)
  if not a_split.remainder.is_zero() or not b_split.remainder.is_zero() { return (b, a) }
  (b_split.quotient, a_split.quotient)
}

fn add_parts(edit parts: Map<Harvest, Nat>, added: Map<Harvest, Nat>, factor: Nat) {
  claim every harvest: Harvest {
    part_of(parts, harvest)
      == part_of(old parts, harvest) + part_of(added, harvest) * factor.value()
  }

  claim every origin: Origin {
    covered(parts.entry_list(), origin)
      == covered((old parts).entry_list(), origin)
        + covered(added.entry_list(), origin) * factor.value()
  }

  claim total(parts) == total(old parts) + total(added) * factor.value()

  spec var done = 0
  for harvest, part in added {
    invariant every origin: Origin {
      covered(parts.entry_list(), origin)
        == covered((old parts).entry_list(), origin)
          + covered(added.entry_list()[..done], origin) * factor.value()
    }

    spec done += 1
    before = parts.get(harvest) else Nat.zero()
    parts[harvest] = before.add(part.mul(factor))
  }
}

pub spec fn part_from(mixture: Mixture, origin: Origin) -> Int {
  covered(mixture.parts.entry_list(), origin)
}

spec fn covered(parts: [MapEntry<Harvest, Nat>], origin: Origin) -> Int {
  parts.sum(it => if origin.covers(it.key) { it.value.value() } else { 0 })
}

// Returns how much of the whole comes from a plot, a grape or a year.
pub fn Mixture.part(self, origin: Origin) -> Nat {
  claim result.value() == part_from(self, origin)

  var sum = Nat.zero()
  for harvest, part in @parts {
    if origin.covers(harvest) { sum = sum.add(part) }
  }

  sum
}

fn from_parts(take parts: Map<Harvest, Nat>, take whole: Nat) -> Mixture {
  proved require whole.value() > 0 and whole.value() == total(parts)
  claim identical(result.parts, parts) and result.whole.value() == whole.value()

  var weights = Map<Harvest, Int>(), shares = Map<Harvest, F64>()
  for harvest, part in parts {
    invariant every done, share in shares {
      weights.get(done) is some(it) and share == F64(it) / F64(full_weight)
    }

    weight = weight_of(part, whole)
    weights[harvest] = weight
    shares[harvest] = F64(weight) / F64(full_weight)
  }

  Mixture { parts, whole, weights, shares }
}

fn weight_of(part: Nat, whole: Nat) -> Int {
  claim is_weight(result, part.value(), whole.value()) and result >= 0

  division = part.mul(nat(full_weight)).div_rem(whole) else panic("a whole is never zero")
  rounded_down = Int(division.quotient.to_u64() else panic("a part is at most the whole"))
  if division.remainder.is_zero() { rounded_down } else { rounded_down + 1 }
}

pub fn nat(number: Int) -> Nat { Nat.from_u64(u64(number)) }

// What a wine is made of, in exact fractions.
//
// With floats or whole milliliters, every transfer would nudge the mixture, and a wine that's
// blended to exactly 85% could reach the bottle at 84.9999%. So nothing here is ever rounded.
import big { Nat }
import ./estate { Lot, Origin, origins_of }

// A lot's share of the mixture is its part divided by the whole. `shares` has those quotients as
// floats, for the charts. No blend or label is ever worked out from them.
pub type Mixture {
  pub readonly parts: Map<Lot, Nat>,
  pub readonly whole: Nat,
  pub readonly shares: Map<Lot, F64>,
}
  claim @whole.value() > 0
  claim @whole.value() == total(@parts)

pub spec fn total(parts: Map<Lot, Nat>) -> Int { parts.values().sum(part => part.value()) }

pub spec fn part_of(parts: Map<Lot, Nat>, lot: Lot) -> Int {
  if parts.get(lot) is some(part) { part.value() } else { 0 }
}

pub fn Mixture.of(lot: Lot) -> Mixture {
  claim part_of(result.parts, lot) == result.whole.value()

  var parts = Map<Lot, Nat>()
  parts[lot] = Nat.from_u64(1)
  whole = Nat.from_u64(1)
  Mixture { parts, whole, shares: to_floats(parts, whole) }
}

// Whether each lot's volume in `mixed` is its volume in `a` plus its volume in `b`. That's
// volume × part / whole for each of the three, multiplied through so that nothing is divided.
pub spec fn is_blend(mixed: Mixture, a: Mixture, a_volume: Int, b: Mixture, b_volume: Int) -> Bool {
  every lot: Lot {
    (a_volume + b_volume) * part_of(mixed.parts, lot) * a.whole.value() * b.whole.value()
      == (
        a_volume * part_of(a.parts, lot) * b.whole.value()
          + b_volume * part_of(b.parts, lot) * a.whole.value()
      ) * mixed.whole.value()
  }
}

pub fn blend(a: Mixture, a_volume: Int, b: Mixture, b_volume: Int) -> Mixture {
  require a_volume > 0 and b_volume > 0
  claim is_blend(result, a, a_volume, b, b_volume)

  (a_scale, b_scale) = to_common_multiple(a.whole, b.whole)
  a_factor = a_scale.mul(Nat.from_u64(u64(a_volume)))
  b_factor = b_scale.mul(Nat.from_u64(u64(b_volume)))
  var parts = Map<Lot, Nat>()
  add_parts(edit parts, a.parts, a_factor)
  add_parts(edit parts, b.parts, b_factor)
  whole = a.whole.mul(a_factor).add(b.whole.mul(b_factor))
  Mixture { parts, whole, shares: to_floats(parts, whole) }
}

// Returns what to multiply each number by to make the two equal. Using the least such factors
// stops the fractions from doubling in length whenever two related wines meet.
fn to_common_multiple(a: Nat, b: Nat) -> (Nat, Nat) {
  proved require a.value() > 0 and b.value() > 0
  claim result.0.value() * a.value() == result.1.value() * b.value()
  claim result.0.value() > 0 and result.1.value() > 0

  // The library's gcd isn't proved, so it's only used once it's seen to divide both.
  divisor = a.gcd(b)
  (some(a_split), some(b_split)) = (a.div_rem(divisor), b.div_rem(divisor)) else return (b, a)
  if not a_split.remainder.is_zero() or not b_split.remainder.is_zero() { return (b, a) }
  (b_split.quotient, a_split.quotient)
}

fn add_parts(edit parts: Map<Lot, Nat>, added: Map<Lot, Nat>, factor: Nat) {
  claim every lot: Lot {
    part_of(parts, lot) == part_of(old parts, lot) + part_of(added, lot) * factor.value()
  }

  claim total(parts) == total(old parts) + total(added) * factor.value()

  for lot, part in added {
    before = parts.get(lot) else Nat.zero()
    parts[lot] = before.add(part.mul(factor))
  }
}

pub spec fn part_from(mixture: Mixture, origin: Origin) -> Int {
  mixture.parts.entry_list().sum(it => if origin.covers(it.key) { it.value.value() } else { 0 })
}

// A wine whose lots all count toward a name is wholly of it, and one with no such lot has none.
pub proof fn all_or_nothing(mixture: Mixture, origin: Origin) {
  claim if every lot, _ in mixture.parts { origins_of(lot).has(origin) } {
    part_from(mixture, origin) == mixture.whole.value()
  } by {
    sum_same(
      mixture.parts.entry_list(),
      it => if origin.covers(it.key) { it.value.value() } else { 0 },
      it => it.value.value(),
    )
  }

  claim if every lot, _ in mixture.parts { not origins_of(lot).has(origin) } {
    part_from(mixture, origin) == 0
  }
}

// Two names that share no lot can't make up more than the whole between them.
pub proof fn nothing_counts_twice(mixture: Mixture, a: Origin, b: Origin) {
  require every lot: Lot { not (a.covers(lot) and b.covers(lot)) }
  claim part_from(mixture, a) + part_from(mixture, b) <= mixture.whole.value()

  spec entries = mixture.parts.entry_list()
  prove every n in 0..=entries.size {
    entries[..n].sum(it => if a.covers(it.key) { it.value.value() } else { 0 })
        + entries[..n].sum(it => if b.covers(it.key) { it.value.value() } else { 0 })
      <= entries[..n].sum(it => it.value.value())
  }
}

// Returns how much of the whole comes from a plot, a grape or a year.
pub fn Mixture.part(self, origin: Origin) -> Nat {
  claim result.value() == part_from(self, origin)

  var sum = Nat.zero()
  for lot, part in @parts {
    if origin.covers(lot) { sum = sum.add(part) }
  }

  sum
}

fn to_floats(parts: Map<Lot, Nat>, whole: Nat) -> Map<Lot, F64> {
  divisor = whole.to_integer()
  var shares = Map<Lot, F64>()
  for lot, part in parts {
    shares[lot] = part.to_integer().divide_to_float(divisor) else panic("a share is from 0 to 1")
  }

  shares
}

// The family's labeling rules: how much of a wine has to come from whatever its label names.
import big { Nat }
import json { Json }
import ./estate { Grape, Origin, origins_of }
import ./mixture { Mixture, all_or_nothing, nothing_counts_twice, part_from }

pub type Percent = Int where 0 <= it <= 100

pub data Thresholds { plot: Percent = 95, grape: Percent = 85, year: Percent = 90 }
pub Thresholds is Json

pub fn Thresholds.to_name(self, origin: Origin) -> Percent {
  match origin {
    :plot(_) => @plot
    :grape(_) => @grape
    :year(_) => @year
  }
}

// The verdict on one thing that a label names. `hundredths` is its share, in hundredths of a
// percent, and is only for showing.
pub data Check { origin: Origin, threshold: Percent, hundredths: Int, is_met: Bool }

pub fn check(mixture: Mixture, origin: Origin, thresholds: Thresholds) -> Check {
  claim result.origin == origin
  claim result.threshold == match origin {
    :plot(_) => thresholds.plot
    :grape(_) => thresholds.grape
    :year(_) => thresholds.year
  }

  claim result.is_met
    == (part_from(mixture, origin) * 100 >= result.threshold * mixture.whole.value())

  // Nobody is shown a share that's higher than the truth, or one that contradicts the verdict.
  claim result.hundredths == part_from(mixture, origin) * 10_000 / mixture.whole.value()
  claim result.is_met == (result.hundredths >= result.threshold * 100)

  // An honest wine is never marked, and no wine passes as something that it has none of.
  claim if every lot, _ in mixture.parts { origins_of(lot).has(origin) } { result.is_met }
  claim if every lot, _ in mixture.parts { not origins_of(lot).has(origin) } {
    result.threshold == 0 or not result.is_met
  }

  proof all_or_nothing(mixture, origin)
  threshold = thresholds.to_name(origin)
  part = mixture.part(origin)
  needed = mixture.whole.mul(Nat.from_u64(u64(threshold)))
  is_met = part.mul(Nat.from_u64(100)).compare(needed) >= 0
  Check { origin, threshold, hundredths: hundredths_of(part, mixture.whole), is_met }
}

// This rounds down, so that a near miss never reads as the threshold itself.
fn hundredths_of(part: Nat, whole: Nat) -> Int {
  division = part.mul(Nat.from_u64(10_000)).div_rem(whole) else panic("a whole is never zero")
  Int(division.quotient.to_u64() else panic("a part is at most the whole"))
}

pub fn check_all(mixture: Mixture, named: [Origin], thresholds: Thresholds) -> List<Check> {
  claim result.size == named.size
  claim every i, origin in named { result[i] == check(mixture, origin, thresholds) }

  named.map(origin => check(mixture, origin, thresholds))
}

spec fn names_a_blend(named: [Origin]) -> Bool { Grape.all.count(it => named.has(:grape(it))) >= 2 }

// A grape that's named twice counts once.
spec fn part_of_grapes(mixture: Mixture, named: [Origin]) -> Int {
  Grape.all.sum(it => if named.has(:grape(it)) { part_from(mixture, :grape(it)) } else { 0 })
}

spec fn least_percent(origin: Origin, named: [Origin], thresholds: Thresholds) -> Int {
  match origin {
    :plot(_) => thresholds.plot
    :grape(_) => if names_a_blend(named) { 5 } else { thresholds.grape }
    :year(_) => thresholds.year
  }
}

// Whether any exact share is under its threshold: one name's, or that of a blend's grapes together.
pub spec fn falls_short(mixture: Mixture, named: [Origin], thresholds: Thresholds) -> Bool {
  whole = mixture.whole.value()
  (names_a_blend(named) and part_of_grapes(mixture, named) * 100 < thresholds.grape * whole)
    or any origin in named {
      part_from(mixture, origin) * 100 < least_percent(origin, named, thresholds) * whole
    }
}

// Whether a wine with this label has to stand out.
pub fn misses_any(mixture: Mixture, named: [Origin], thresholds: Thresholds) -> Bool {
  claim result == falls_short(mixture, named, thresholds)

  named.any(origin => not check(mixture, origin, thresholds).is_met)
}

// While a name needs more than half, no wine earns those of two plots, two grapes or two years.
pub proof fn no_wine_has_rival_names(
  mixture: Mixture,
  a: Origin,
  b: Origin,
  thresholds: Thresholds,
) {
  require a != b and (a, b) is (:plot(_), :plot(_)) | (:grape(_), :grape(_)) | (:year(_), :year(_))
  require thresholds.to_name(a) > 50
  claim if check(mixture, a, thresholds) returns first
      and check(mixture, b, thresholds) returns second {
    not (first.is_met and second.is_met)
  }

  nothing_counts_twice(mixture, a, b)
}

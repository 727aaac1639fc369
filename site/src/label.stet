// The family's labeling rules: how much of a wine has to come from whatever its label names.
import big { Integer, Nat }
import json { Json }
import ./estate { Grape, Origin, origins_of }
import ./mixture { Mixture, all_or_nothing, grapes_make_the_whole, nothing_counts_twice, part_from }

pub type Percent = Int where 0 <= it <= 100

pub data Thresholds { plot: Percent = 95, grape: Percent = 85, year: Percent = 90 }
pub Thresholds is Json

pub fn Thresholds.to_name(self, origin: Origin) -> Percent {
  match origin {
    :plot(_) => @plot
    :grape(_) => @grape
    :year(_) => @year
  }
}

// Each of several grapes on a label has to be this much of the wine, whatever the thresholds are.
pub const least_in_a_blend: Percent = 5

// The verdict on one thing that a label names, or on its grapes together. `hundredths` is their
// share, in hundredths of a percent, and is only for showing.
pub data Check { origins: List<Origin>, threshold: Percent, hundredths: Int, is_met: Bool }

// Whether a check holds the exact `part` of a wine to `threshold`.
spec fn judges(check: Check, part: Int, mixture: Mixture, threshold: Int) -> Bool {
  check.threshold == threshold
    and check.is_met == (part * 100 >= threshold * mixture.whole.value())
    // Nobody is shown a share that's higher than the truth, or one that contradicts the verdict.
    and check.hundredths == part * 10_000 / mixture.whole.value()
    and check.is_met == (check.hundredths >= threshold * 100)
}

fn judge(mixture: Mixture, origins: [Origin], threshold: Percent) -> Check {
  claim result.origins == origins
  claim judges(result, origins.sum(it => part_from(mixture, it)), mixture, threshold)

  part = part_from_all(mixture, origins)
  needed = mixture.whole.mul(Nat.from_u64(u64(threshold)))
  is_met = part.mul(Nat.from_u64(100)).compare(needed) >= 0
  Check { origins, threshold, hundredths: hundredths_of(part, mixture.whole), is_met }
}

fn part_from_all(mixture: Mixture, origins: [Origin]) -> Nat {
  claim result.value() == origins.sum(it => part_from(mixture, it))

  var part = Nat.zero()
  for origin in origins { part = part.add(mixture.part(origin)) }

  part
}

// Judges a plot, a year, or the only grape on a label.
pub fn check(mixture: Mixture, origin: Origin, thresholds: Thresholds) -> Check {
  claim result.origins == [origin]
  claim judges(result, part_from(mixture, origin), mixture, own_threshold(origin, thresholds))

  // An honest wine is never marked, and no wine passes as something that it has none of.
  claim if every lot, _ in mixture.parts { origins_of(lot).has(origin) } { result.is_met }
  claim if every lot, _ in mixture.parts { not origins_of(lot).has(origin) } {
    result.threshold == 0 or not result.is_met
  }

  proof all_or_nothing(mixture, origin)
  judge(mixture, [origin], thresholds.to_name(origin))
}

// This rounds down, so that a near miss never reads as the threshold itself.
fn hundredths_of(part: Nat, whole: Nat) -> Int {
  division = part.mul(Nat.from_u64(10_000)).div_rem(whole) else panic("a whole is never zero")
  Int(division.quotient.to_u64() else panic("a part is at most the whole"))
}

spec fn names_a_blend(named: [Origin]) -> Bool { Grape.all.count(it => named.has(:grape(it))) >= 2 }

// A grape that's named twice counts once.
spec fn part_of_grapes(mixture: Mixture, named: [Origin]) -> Int {
  Grape.all.sum(it => if named.has(:grape(it)) { part_from(mixture, :grape(it)) } else { 0 })
}

spec fn own_threshold(origin: Origin, thresholds: Thresholds) -> Int {
  match origin {
    :plot(_) => thresholds.plot
    :grape(_) => thresholds.grape
    :year(_) => thresholds.year
  }
}

spec fn least_percent(origin: Origin, named: [Origin], thresholds: Thresholds) -> Int {
  if origin is :grape(_) and names_a_blend(named) { 5 } else { own_threshold(origin, thresholds) }
}

// Whether each name has a check of its own, in order, after one of a blend's grapes together.
pub spec fn judges_label(
  checks: [Check],
  mixture: Mixture,
  named: [Origin],
  thresholds: Thresholds,
) -> Bool {
  first = if names_a_blend(named) { 1 } else { 0 }
  checks.size == first + named.size
    and (if names_a_blend(named) { judges_blend(checks[0], mixture, named, thresholds) })
    and every i, origin in named {
      least = least_percent(origin, named, thresholds)
      checks[first + i].origins == [origin]
        and judges(checks[first + i], part_from(mixture, origin), mixture, least)
    }
}

spec fn judges_blend(
  check: Check,
  mixture: Mixture,
  named: [Origin],
  thresholds: Thresholds,
) -> Bool {
  judges(check, part_of_grapes(mixture, named), mixture, thresholds.grape)
    and every origin: Origin {
      check.origins.has(origin) == (origin is :grape(_) and named.has(origin))
    }
}

pub fn check_all(mixture: Mixture, named: [Origin], thresholds: Thresholds) -> List<Check> {
  claim judges_label(result, mixture, named, thresholds)

  demands(named, thresholds).map(it => judge(mixture, it.origins, it.threshold))
}

// What one verdict asks of any wine: that its origins make up so much of it between them.
pub data Demand { origins: List<Origin>, threshold: Percent }

pub fn demands(named: [Origin], thresholds: Thresholds) -> List<Demand> {
  claim every mixture: Mixture {
    falls_short(mixture, named, thresholds) == any it in result { surplus_of(it, mixture) < 0 }
  }

  grapes = grapes_in(named)
  own = named.map(origin => {
    is_in_blend = origin is :grape(_) and grapes.size >= 2
    threshold = if is_in_blend { least_in_a_blend } else { thresholds.to_name(origin) }
    Demand { origins: [origin], threshold }
  })

  if grapes.size < 2 { return own }
  [Demand { origins: grapes, threshold: thresholds.grape }] + own
}

// How far a wine is over the threshold, in hundredths of a part. It's negative if the wine misses.
pub spec fn surplus_of(demand: Demand, mixture: Mixture) -> Int {
  demand.origins.sum(it => part_from(mixture, it)) * 100 - demand.threshold * mixture.whole.value()
}

pub fn Demand.surplus(self, mixture: Mixture) -> Integer {
  claim result.value() == surplus_of(self, mixture)

  part = part_from_all(mixture, @origins).to_integer()
  part.mul_int(100).sub(mixture.whole.to_integer().mul_int(@threshold))
}

fn grapes_in(named: [Origin]) -> List<Origin> {
  claim (result.size >= 2) == names_a_blend(named)
  claim every origin: Origin {
    result.has(origin) == (origin is :grape(_) and named.has(origin))
  }

  claim every mixture: Mixture {
    result.sum(it => part_from(mixture, it)) == part_of_grapes(mixture, named)
  }

  Grape.all.filter(it => named.has(:grape(it))).map(it => Origin.grape(it))
}

fn check_in_blend(mixture: Mixture, origin: Origin, thresholds: Thresholds) -> Check {
  spec least = if origin is :grape(_) { 5 } else { own_threshold(origin, thresholds) }
  claim result.origins == [origin] and judges(result, part_from(mixture, origin), mixture, least)

  if origin is :grape(_) { return judge(mixture, [origin], least_in_a_blend) }
  check(mixture, origin, thresholds)
}

// Whether any exact share is under its threshold: one name's, or that of a blend's grapes together.
pub spec fn falls_short(mixture: Mixture, named: [Origin], thresholds: Thresholds) -> Bool {
  whole = mixture.whole.value()
  (names_a_blend(named) and part_of_grapes(mixture, named) * 100 < thresholds.grape * whole)
    or any origin in named {
      part_from(mixture, origin) * 100 < least_percent(origin, named, thresholds) * whole
    }
}

// Whether a wine with this label has to stand out.
pub fn misses_any(mixture: Mixture, named: [Origin], thresholds: Thresholds) -> Bool {
  claim result == falls_short(mixture, named, thresholds)

  // The rack asks this of every bottle at every step, so it stops at the first miss.
  grapes = grapes_in(named)
  if grapes.size < 2 {
    return named.any(origin => not check(mixture, origin, thresholds).is_met)
  }

  named.any(origin => not check_in_blend(mixture, origin, thresholds).is_met)
    or not judge(mixture, grapes, thresholds.grape).is_met
}

// A blend that's made of just the grapes that it names, with 5% of each, passes at any thresholds.
pub proof fn honest_blends_pass(mixture: Mixture, named: [Origin], thresholds: Thresholds) {
  require names_a_blend(named)
  require every lot, _ in mixture.parts { named.has(:grape(lot.plot.grape)) }
  require every origin in named {
    origin is :grape(_) and part_from(mixture, origin) * 20 >= mixture.whole.value()
  }

  claim if misses_any(mixture, named, thresholds) returns misses { not misses }

  grapes_make_the_whole(mixture)
  prove every grape: Grape {
    named.has(:grape(grape)) or part_from(mixture, :grape(grape)) == 0
  }

  prove part_of_grapes(mixture, named) == mixture.whole.value()
}

// While a name needs more than half, no wine earns those of two plots or two years, or could be
// sold as either of two grapes alone.
pub proof fn no_wine_has_rival_names(
  mixture: Mixture,
  a: Origin,
  b: Origin,
  thresholds: Thresholds,
) {
  require a != b and (a, b) is (:plot(_), :plot(_)) | (:grape(_), :grape(_)) | (:year(_), :year(_))
  require thresholds.to_name(a) > 50
  claim if check(mixture, a, thresholds) returns first
      and check(mixture, b, thresholds) returns second {
    not (first.is_met and second.is_met)
  }

  nothing_counts_twice(mixture, a, b)
}

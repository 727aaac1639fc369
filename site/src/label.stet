// The family's labeling rules: how much of a wine has to come from whatever its label names.
import big { Integer, Nat }
import json { Json }
import ./estate { Grape, Origin, origins_of }
import ./mixture {
  Mixture, all_or_nothing, grapes_make_the_whole, nat, nothing_counts_twice, part_from,
}

pub type Percent = Int where 0 <= it <= 100

pub data Thresholds { plot: Percent = 95, grape: Percent = 85, year: Percent = 90 }
pub Thresholds is Json

pub fn Thresholds.to_name(self, origin: Origin) -> Percent {
  match origin {
    :plot(_) => @plot
    :grape(_) => @grape
    :year(_) => @year
  }
}

// Each of several grapes on a label has to be this much of the wine, whatever the thresholds are.
pub const least_in_a_blend: Percent = 5

// What one verdict asks of any wine: that its origins make up so much of it between them.
pub data Demand { origins: List<Origin>, threshold: Percent }

// All that a label has to meet. The verdicts, the rack's "!" and the bench's ranges come from this.
pub fn demands(named: [Origin], thresholds: Thresholds) -> List<Demand> {
  claim every mixture: Mixture {
    falls_short(mixture, named, thresholds) == any it in result { surplus_of(it, mixture) < 0 }
  }

  grapes = grapes_in(named)
  own = named.map(origin => {
    is_in_blend = origin is :grape(_) and grapes.size >= 2
    threshold = if is_in_blend { least_in_a_blend } else { thresholds.to_name(origin) }
    Demand { origins: [origin], threshold }
  })

  if grapes.size < 2 { return own }
  [Demand { origins: grapes, threshold: thresholds.grape }] + own
}

fn grapes_in(named: [Origin]) -> List<Origin> {
  claim (result.size >= 2) == names_a_blend(named)
  claim every origin: Origin {
    result.has(origin) == (origin is :grape(_) and named.has(origin))
  }

  claim every mixture: Mixture {
    result.sum(it => part_from(mixture, it)) == part_of_grapes(mixture, named)
  }

  Grape.all.filter(it => named.has(:grape(it))).map(it => Origin.grape(it))
}

pub fn Demand.surplus(self, mixture: Mixture) -> Integer {
  claim result.value() == surplus_of(self, mixture)

  surplus_over(@threshold, part_from_all(mixture, @origins), mixture.whole)
}

fn surplus_over(threshold: Percent, part: Nat, whole: Nat) -> Integer {
  part.to_integer().mul_int(100).sub(whole.to_integer().mul_int(threshold))
}

fn part_from_all(mixture: Mixture, origins: [Origin]) -> Nat {
  claim result.value() == origins.sum(it => part_from(mixture, it))

  var part = Nat.zero()
  for origin in origins { part = part.add(mixture.part(origin)) }

  part
}

// The verdict on one thing that a label names, or on its grapes together. `hundredths` is their
// share, in hundredths of a percent, and is only for showing.
pub data Verdict { origins: List<Origin>, threshold: Percent, hundredths: Int, is_met: Bool }

pub fn verdicts_on(mixture: Mixture, named: [Origin], thresholds: Thresholds) -> List<Verdict> {
  claim judges_label(result, mixture, named, thresholds)

  demands(named, thresholds).map(it => it.judge(mixture))
}

fn Demand.judge(self, mixture: Mixture) -> Verdict {
  claim result.origins == @origins
  claim judges(result, @origins.sum(it => part_from(mixture, it)), mixture, @threshold)

  part = part_from_all(mixture, @origins)
  Verdict {
    origins: @origins,
    threshold: @threshold,
    hundredths: hundredths_of(part, mixture.whole),
    is_met: surplus_over(@threshold, part, mixture.whole).sign() >= 0,
  }
}

// This rounds down, so that a near miss never reads as the threshold itself.
fn hundredths_of(part: Nat, whole: Nat) -> Int {
  division = part.mul(nat(10_000)).div_rem(whole) else panic("a whole is never zero")
  Int(division.quotient.to_u64() else panic("a part is at most the whole"))
}

// Whether a wine with this label has to stand out.
pub fn misses_any(mixture: Mixture, named: [Origin], thresholds: Thresholds) -> Bool {
  claim result == falls_short(mixture, named, thresholds)

  // The rack asks this of every bottle at every step, so it works out no figures, and stops at the
  // first miss.
  demands(named, thresholds).any(it => it.is_missed_by(mixture))
}

fn Demand.is_missed_by(self, mixture: Mixture) -> Bool {
  claim result == (surplus_of(self, mixture) < 0)

  @surplus(mixture).sign() < 0
}

// The rest of this file is only for the proofs. It gives the rules again, apart from the code.

spec fn names_a_blend(named: [Origin]) -> Bool { Grape.all.count(it => named.has(:grape(it))) >= 2 }

// A grape that's named twice counts once.
spec fn part_of_grapes(mixture: Mixture, named: [Origin]) -> Int {
  Grape.all.sum(it => if named.has(:grape(it)) { part_from(mixture, :grape(it)) } else { 0 })
}

spec fn own_threshold(origin: Origin, thresholds: Thresholds) -> Int {
  match origin {
    :plot(_) => thresholds.plot
    :grape(_) => thresholds.grape
    :year(_) => thresholds.year
  }
}

spec fn least_percent(origin: Origin, named: [Origin], thresholds: Thresholds) -> Int {
  if origin is :grape(_) and names_a_blend(named) { 5 } else { own_threshold(origin, thresholds) }
}

// How far a wine is over the threshold, in hundredths of a part. It's negative if the wine misses.
pub spec fn surplus_of(demand: Demand, mixture: Mixture) -> Int {
  demand.origins.sum(it => part_from(mixture, it)) * 100 - demand.threshold * mixture.whole.value()
}

// Whether a verdict holds the exact `part` of a wine to `threshold`.
spec fn judges(verdict: Verdict, part: Int, mixture: Mixture, threshold: Int) -> Bool {
  verdict.threshold == threshold
    and verdict.is_met == (part * 100 >= threshold * mixture.whole.value())
    // Nobody is shown a share that's higher than the truth, or one that contradicts the verdict.
    and verdict.hundredths == part * 10_000 / mixture.whole.value()
    and verdict.is_met == (verdict.hundredths >= threshold * 100)
}

// Whether each name has a verdict of its own, in order, after one of a blend's grapes together.
pub spec fn judges_label(
  verdicts: [Verdict],
  mixture: Mixture,
  named: [Origin],
  thresholds: Thresholds,
) -> Bool {
  first = if names_a_blend(named) { 1 } else { 0 }
  verdicts.size == first + named.size
    and (if names_a_blend(named) { judges_blend(verdicts[0], mixture, named, thresholds) })
    and every i, origin in named {
      least = least_percent(origin, named, thresholds)
      verdicts[first + i].origins == [origin]
        and judges(verdicts[first + i], part_from(mixture, origin), mixture, least)
    }
}

spec fn judges_blend(
  verdict: Verdict,
  mixture: Mixture,
  named: [Origin],
  thresholds: Thresholds,
) -> Bool {
  judges(verdict, part_of_grapes(mixture, named), mixture, thresholds.grape)
    and every origin: Origin {
      verdict.origins.has(origin) == (origin is :grape(_) and named.has(origin))
    }
}

// Whether any exact share is under its threshold: one name's, or that of a blend's grapes together.
pub spec fn falls_short(mixture: Mixture, named: [Origin], thresholds: Thresholds) -> Bool {
  whole = mixture.whole.value()
  (names_a_blend(named) and part_of_grapes(mixture, named) * 100 < thresholds.grape * whole)
    or any origin in named {
      part_from(mixture, origin) * 100 < least_percent(origin, named, thresholds) * whole
    }
}

// A bottle has its "!" just when one of the verdicts that are shown for it misses.
pub proof fn marks_follow_verdicts(mixture: Mixture, named: [Origin], thresholds: Thresholds) {
  claim if misses_any(mixture, named, thresholds) returns misses
      and verdicts_on(mixture, named, thresholds) returns verdicts {
    misses == any it in verdicts { not it.is_met }
  }
}

// On any label, a wine earns a name that it's wholly of, and never passes as something that it has
// none of.
pub proof fn honest_names_pass(
  mixture: Mixture,
  named: [Origin],
  origin: Origin,
  thresholds: Thresholds,
) {
  spec is_all = every harvest, _ in mixture.parts { origins_of(harvest).has(origin) }
  spec is_none = every harvest, _ in mixture.parts { not origins_of(harvest).has(origin) }
  claim if verdicts_on(mixture, named, thresholds) returns verdicts {
    every it in verdicts {
      if it.origins == [origin] {
        (if is_all { it.is_met }) and if is_none { it.threshold == 0 or not it.is_met }
      }
    }
  }

  all_or_nothing(mixture, origin)
}

// A blend that's made of just the grapes that it names, with 5% of each, passes at any thresholds.
pub proof fn honest_blends_pass(mixture: Mixture, named: [Origin], thresholds: Thresholds) {
  require names_a_blend(named)
  require every harvest, _ in mixture.parts { named.has(:grape(harvest.plot.grape)) }
  require every origin in named {
    origin is :grape(_) and part_from(mixture, origin) * 20 >= mixture.whole.value()
  }

  claim if misses_any(mixture, named, thresholds) returns misses { not misses }

  grapes_make_the_whole(mixture)
  prove every grape: Grape {
    named.has(:grape(grape)) or part_from(mixture, :grape(grape)) == 0
  }

  prove part_of_grapes(mixture, named) == mixture.whole.value()
}

// Whatever two labels it's given, no wine reaches more than half for two plots, grapes or years.
pub proof fn no_wine_has_rival_names(
  mixture: Mixture,
  a: Origin,
  b: Origin,
  named: [Origin],
  other_named: [Origin],
  thresholds: Thresholds,
) {
  require a != b and (a, b) is (:plot(_), :plot(_)) | (:grape(_), :grape(_)) | (:year(_), :year(_))
  claim if verdicts_on(mixture, named, thresholds) returns verdicts
      and verdicts_on(mixture, other_named, thresholds) returns others {
    not (wins_majority(verdicts, a) and wins_majority(others, b))
  }

  nothing_counts_twice(mixture, a, b)
}

spec fn wins_majority(verdicts: [Verdict], origin: Origin) -> Bool {
  any it in verdicts { it.origins == [origin] and it.threshold > 50 and it.is_met }
}

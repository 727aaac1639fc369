// How much of one vessel's wine may go into another, and leave every verdict met.
//
// Each milliliter moves a blend toward a threshold, or away from it, by the same amount. So the
// amounts that meet one demand are a range, whose end is found by one exact division.
import big { Integer }
import ./cellar { Cellar, Wine, is_transfer }
import ./estate { Origin, Vessel }
import ./label { Demand, surplus_of }
import ./mixture { Mixture, is_blend, part_from }

part proofs/allowance

// Why one more milliliter can't go in.
pub type Stop = verdict(Demand) | full | runs_out

// A source's range: the least and the most milliliters that it may give.
pub data Allowance { least: Int, most: Int, stops: List<Stop> } where 0 < least <= most

pub fn Allowance.has(self, volume: Int) -> Bool { @least <= volume <= @most }

// The surplus of the blend that `volume` would make, on a scale that leaves no fractions.
spec fn margin_after(held: Wine?, source: Mixture, volume: Int, demand: Demand) -> Int {
  wine = held else return volume * surplus_of(demand, source)
  wine.volume * surplus_of(demand, wine.mixture.value) * source.whole.value()
    + volume * surplus_of(demand, source) * wine.mixture.whole.value()
}

pub spec fn would_meet(
  cellar: Cellar,
  from: Vessel,
  into: Vessel,
  volume: Int,
  demand: Demand,
) -> Bool {
  cellar.wines.get(from) is some(source)
    and margin_after(cellar.wines.get(into), source.mixture.value, volume, demand) >= 0
}

// Returns none if no amount would do.
pub fn find(cellar: Cellar, from: Vessel, into: Vessel, demands: [Demand]) -> Allowance? {
  claim every volume: Int {
    (result is some(found) and found.least <= volume <= found.most)
      == (0 < volume <= cellar.held(from)
        and volume <= cellar.room(into)
        and every demand in demands { would_meet(cellar, from, into, volume, demand) })
  }

  // All that stops one more milliliter is given, and nothing else.
  claim if result is some(found) {
    not found.stops.is_empty() and every stop: Stop {
      found.stops.has(stop) == match stop {
        :verdict(demand) =>
          demands.has(demand) and not would_meet(cellar, from, into, found.most + 1, demand)
        :full => found.most == cellar.room(into)
        :runs_out => found.most == cellar.held(from)
      }
    }
  }

  source = try cellar.wines.get(from)
  room = cellar.room(into)
  if room == 0 { return none }

  margins = demands.map(it => margin_of(cellar.wines.get(into), source.mixture.value, it))
  prove every i, demand in demands {
    margins[i].demand == demand and every volume: Int {
      would_meet(cellar, from, into, volume, demand) == (margin_at(margins[i], volume) >= 0)
    }
  }

  (least, most) = try allowed_by_all(margins, min(room, source.volume))
  var stops = verdicts_against(margins, most + 1)
  if most == room { stops.push(:full) }
  if most == source.volume { stops.push(:runs_out) }
  Allowance { least, most, stops }
}

// Returns the least and the most of the amounts up to `limit` that every margin allows.
fn allowed_by_all(margins: [Margin], limit: Int) -> (Int, Int)? {
  proved require limit > 0
  claim if result is some((least, most)) { 0 < least <= most <= limit }
  claim every volume in 1..=limit {
    (result is some((least, most)) and least <= volume <= most)
      == every margin in margins { margin_at(margin, volume) >= 0 }
  }

  var least = 1, most = limit
  for at, margin in margins {
    invariant every volume in 1..=limit {
      (least <= volume <= most) == every done in margins[..at] { margin_at(done, volume) >= 0 }
    }

    (least, most) = try margin.narrow(least, most)
  }

  (least, most)
}

fn verdicts_against(margins: [Margin], volume: Int) -> List<Stop> {
  claim every stop: Stop {
    result.has(stop)
      == any it in margins { stop == :verdict(it.demand) and margin_at(it, volume) < 0 }
  }

  claim result.is_empty() == every it in margins { margin_at(it, volume) >= 0 }

  margins.filter(it => not it.allows(volume)).map(it => Stop.verdict(it.demand))
}

// How far a blend is over a demand's threshold, on a scale that leaves no fractions.
type Margin { demand: Demand, at_first: Integer, per_milliliter: Integer }

spec fn margin_at(margin: Margin, volume: Int) -> Int {
  margin.at_first.value() + margin.per_milliliter.value() * volume
}

fn margin_of(held: Wine?, source: Mixture, demand: Demand) -> Margin {
  claim result.demand == demand
  claim every volume: Int {
    margin_at(result, volume) == margin_after(held, source, volume, demand)
  }

  added = demand.surplus(source)
  wine = held else return Margin { demand, at_first: Integer.from_int(0), per_milliliter: added }
  Margin {
    demand,
    at_first: demand.surplus(wine.mixture.value)
      .mul_int(wine.volume)
      .mul(source.whole.to_integer()),
    per_milliliter: added.mul(wine.mixture.whole.to_integer()),
  }
}

fn Margin.allows(self, volume: Int) -> Bool {
  claim result == (margin_at(self, volume) >= 0)

  @at_first.add(@per_milliliter.mul_int(volume)).sign() >= 0
}

// Returns the least and the most of these amounts that the margin allows, if there are any.
fn Margin.narrow(self, least: Int, most: Int) -> (Int, Int)? {
  proved require least <= most
  claim if result is some((low, high)) { least <= low <= high <= most }
  claim every volume in least..=most {
    (result is some((low, high)) and low <= volume <= high) == (margin_at(self, volume) >= 0)
  }

  match (@allows(least), @allows(most)) {
    (true, true) => (least, most)
    (true, false) => (least, quotient(@at_first, @per_milliliter.neg()))
    (false, true) => (-quotient(@at_first, @per_milliliter), most)
    (false, false) => none
  }
}

// This rounds down, even below zero.
fn quotient(a: Integer, b: Integer) -> Int {
  division = a.div_rem_floor(b) else panic("a margin that changes sign isn't level")
  division.quotient.to_int() else panic("it changes sign between two volumes")
}

// How much of one vessel's wine may go into another, and leave every verdict met.
//
// Each milliliter moves a blend toward a threshold, or away from it, by the same amount. So the
// amounts that meet one demand are a range, whose end is found by one exact division.
import big { Integer }
import ./cellar { Cellar, Wine }
import ./estate { Vessel }
import ./label { Demand }
import ./mixture { Mixture }

// Why one more milliliter can't go in.
pub type Stop = verdict(Demand) | full | runs_out

pub data Allowance { least: Int, most: Int, stops: List<Stop> } where 0 < least <= most

// Returns none if no amount would do.
pub fn find(cellar: Cellar, from: Vessel, into: Vessel, demands: [Demand]) -> Allowance? {
  source = try cellar.wines.get(from)
  room = cellar.room(into)
  if room == 0 { return none }

  margins = demands.map(it => margin_of(cellar.wines.get(into), source.mixture.value, it))
  var least = 1, most = min(room, source.volume)
  for margin in margins { (least, most) = try margin.narrow(least, most) }

  var stops = List<Stop>()
  for index, margin in margins {
    if not margin.allows(most + 1) { stops.push(:verdict(demands[index])) }
  }

  if most == room { stops.push(:full) }
  if most == source.volume { stops.push(:runs_out) }
  Allowance { least, most, stops }
}

// How far a blend is over a demand's threshold, on a scale that leaves no fractions.
type Margin { at_first: Integer, per_milliliter: Integer }

fn margin_of(held: Wine?, source: Mixture, demand: Demand) -> Margin {
  added = demand.surplus(source)
  wine = held else return Margin { at_first: Integer.from_int(0), per_milliliter: added }
  Margin {
    at_first: demand.surplus(wine.mixture.value)
      .mul_int(wine.volume)
      .mul(source.whole.to_integer()),
    per_milliliter: added.mul(wine.mixture.whole.to_integer()),
  }
}

fn Margin.allows(self, volume: Int) -> Bool {
  @at_first.add(@per_milliliter.mul_int(volume)).sign() >= 0
}

// Returns the least and the most of these amounts that the margin allows, if there are any.
fn Margin.narrow(self, least: Int, most: Int) -> (Int, Int)? {
  match (@allows(least), @allows(most)) {
    (true, true) => (least, most)
    (true, false) => (least, quotient(@at_first, @per_milliliter.neg()))
    (false, true) => (-quotient(@at_first, @per_milliliter), most)
    (false, false) => none
  }
}

// This rounds down, even below zero.
fn quotient(a: Integer, b: Integer) -> Int {
  division = a.div_rem_floor(b) else panic("a margin that changes sign isn't level")
  division.quotient.to_int() else panic("it changes sign between two volumes")
}

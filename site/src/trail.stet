// Finds the entries that the wine in focus passed through, and how much of it each one carried.
import ./estate { Origin, Plot, Vessel }
import ./focus { Focus }
import ./history { Step }
import ./tally { Tally, liters_in }

// `by_plot` has liters, in the order of `Plot.all`.
pub data Leg { key step: Int, by_plot: List<F64> }

pub fn Leg.liters(self) -> F64 { @by_plot.sum() }

// An origin is followed forward from the press. A wine, or what a vessel holds at `position`, is
// followed back to the press, so its trail has no losses.
pub fn follow(focus: Focus, steps: [Step], position: Int) -> List<Leg> {
  match focus {
    :estate | :origin(_) => follow_forward(focus.as_origin(), steps)
    :vessel(vessel) => {
      held = steps[position].after.wines.get(vessel) else return []
      follow_back(vessel, liters_in(held), steps[..position + 1])
    }
    :wine(index) => {
      flow = steps[index].moved()
      bottling = leg(index, Tally.of(flow.wine), 1.0)
      :vessel(vessel) = flow.from else return [bottling]
      follow_back(vessel, liters_in(flow.wine), steps[..index]) + [bottling]
    }
  }
}

fn follow_forward(origin: Origin?, steps: [Step]) -> List<Leg> {
  var legs = List<Leg>()
  for index, step in steps {
    flow = step.flow else continue
    var carried = Tally()
    carried.add(flow.wine, only: origin)
    if carried.total() > 0.0 { legs.push(leg(index, carried, 1.0)) }
  }

  legs
}

// Wine is well mixed, so if an entry supplied a tenth of a vessel, it supplied a tenth of whatever
// was then drawn from it.
fn follow_back(vessel: Vessel, liters: F64, steps: [Step]) -> List<Leg> {
  var wanted = Map<Vessel, F64>(), legs = List<Leg>()
  wanted[vessel] = liters
  for index, step in reverse steps {
    flow = step.flow else continue
    :vessel(to) = flow.to else continue
    carried = (wanted.get(to) else 0.0) * (F64(flow.wine.volume) / F64(step.after.held(to)))
    if carried == 0.0 { continue }
    wanted[to] -= carried
    if flow.from is :vessel(from) { wanted.get_or_insert(from, 0.0) += carried }
    legs.push(leg(index, Tally.of(flow.wine), carried / liters_in(flow.wine)))
  }

  legs.reversed()
}

fn leg(step: Int, wine: Tally, fraction: F64) -> Leg {
  Leg { step, by_plot: wine.by_plot().map(liters => liters * fraction) }
}

// What a vessel held of the trail's wine, from the leg at `start` until its next stay.
pub data Stay { start: Int, by_plot: List<F64> }

pub fn stays_in(vessel: Vessel, legs: [Leg], steps: [Step]) -> List<Stay> {
  var stays = List<Stay>(), held = List.filled(Plot.all.size, 0.0)
  for start, it in legs {
    flow = steps[it.step].moved()
    if flow.to != :vessel(vessel) and flow.from != :vessel(vessel) { continue }
    sign = if flow.to == :vessel(vessel) { 1.0 } else { -1.0 }
    for plot, liters in it.by_plot {
      // Floats leave a speck behind in a vessel that has been emptied.
      left = held[plot] + sign * liters
      held[plot] = if left < 1e-7 { 0.0 } else { left }
    }

    stays.push(Stay { start, by_plot: held })
  }

  stays
}

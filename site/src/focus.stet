// What the charts are about.
import ./estate { Origin, Vessel }
import ./history { Step }
import ./tally { Tally }

// A wine is known by the step that bottled it.
pub type Focus = estate | origin(Origin) | wine(step: Int) | vessel(Vessel)

pub fn Focus.as_origin(self) -> Origin? {
  if self is :origin(origin) { origin } else { none }
}

// The steps that write off a cost of what's in focus. A wine or a vessel has none.
pub fn Focus.write_offs(self, steps: [Step]) -> List<Int> {
  var found = List<Int>()
  if self is :wine(_) | :vessel(_) { return found }
  for index, step in steps {
    if step.written_off(@as_origin()) is not none { found.push(index) }
  }

  found
}

// The liters in focus, just after the step at `position`. For the estate or an origin, that's all
// that has been pressed so far.
pub fn Focus.contents(self, steps: [Step], position: Int) -> Tally {
  match self {
    :wine(step) => Tally.of(steps[step].moved().wine)
    :vessel(vessel) => steps[position].after.wines.get(vessel).map(it => Tally.of(it)) else Tally()
    :estate | :origin(_) => {
      var pressed = Tally()
      for step in steps[..position + 1] {
        if step.flow is some(flow) and flow.from is :press(_, _) {
          pressed.add(flow.wine, only: @as_origin())
        }
      }

      pressed
    }
  }
}

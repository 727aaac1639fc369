// Tells an entry of the book as a sentence.
import ./cellar { Source }
import ./estate { bottle_size }
import ./figures
import ./history { Step }

pub fn describe(step: Step) -> Text {
  amount = figures.exact_liters(step.wine.volume)
  from = source_name(step.entry.from)
  match step.entry.to {
    :vessel(to) if step.entry.from is :press(_, _) => "Pressed {amount} from {from} into {to.label}"
    :vessel(to) if step.entry.amount is :enough_to_fill =>
      "Filled up {to.label} with {amount} from {from}"
    :vessel(to) => "Moved {amount} from {from} into {to.label}"
    :lost(loss) => "Lost {amount} from {from} to {loss.name}"
    :bottles(label) =>
      "Filled {figures.bottles(step.wine.volume / bottle_size)} of {label.name} from {from}"
  }
}

fn source_name(source: Source) -> Str {
  match source {
    :press(lot, _) => lot.plot.label
    :vessel(vessel) => vessel.label
  }
}

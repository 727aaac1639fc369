// Tells an entry of the book as a sentence.
import ./book { Transfer }
import ./cellar { Source }
import ./estate { bottle_size }
import ./figures
import ./history { Step }

pub fn describe(step: Step) -> Text {
  match step.entry.deed {
    :transfer(transfer) => describe_transfer(transfer, step.moved().wine.volume)
    :write_off(harvest, cost) => "Wrote off {figures.exact_euros(cost)} on {harvest.plot.label}"
  }
}

fn describe_transfer(transfer: Transfer, volume: Int) -> Text {
  amount = figures.exact_liters(volume)
  from = source_name(transfer.from)
  match transfer.to {
    :vessel(to) if transfer.from is :press(_, _) => "Pressed {amount} from {from} into {to.label}"
    :vessel(to) if transfer.amount is :enough_to_fill =>
      "Filled up {to.label} with {amount} from {from}"
    :vessel(to) => "Moved {amount} from {from} into {to.label}"
    :lost(loss) if transfer.amount is :down_to(reading) =>
      "Measured {figures.exact_liters(reading)} in {from}, with {amount} lost to {loss.name}"
    :lost(loss) => "Lost {amount} from {from} to {loss.name}"
    :bottles(label) => "Filled {figures.bottles(volume / bottle_size)} of {label.name} from {from}"
  }
}

fn source_name(source: Source) -> Str {
  match source {
    :press(harvest, _) => harvest.plot.label
    :vessel(vessel) => vessel.label
  }
}

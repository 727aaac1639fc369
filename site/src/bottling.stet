// The wines that a book has bottled, and which lots their sales belong to.
import time { Date }
import ./cellar { Euros, Label, Wine }
import ./estate { Lot, Origin, bottle_size }
import ./history { Step }
import ./label { Check, Thresholds }
import ./tally

// `step` is its place in the history, and `earnings` is its sales, shared among its lots.
pub data Bottling { key step: Int, date: Date, label: Label, wine: Wine, earnings: List<Earning> }
pub data Earning { lot: Lot, euros: Euros }

pub fn find_all(steps: [Step]) -> List<Bottling> {
  var found = List<Bottling>()
  for index, step in steps {
    :bottles(label) = step.entry.to else continue
    earnings = share_out(label.price * (step.wine.volume / bottle_size), step.wine)
    found.push(Bottling { step: index, date: step.entry.date, label, wine: step.wine, earnings })
  }

  found
}

// Shares money among a wine's lots by their volumes.
fn share_out(sales: Euros, wine: Wine) -> List<Earning> {
  // No cent is lost or counted twice.
  claim result.sum(earning => earning.euros.units) == sales.units

  lots = wine.mixture.shares.keys()
  weights = lots.map(lot => (wine.mixture.shares[lot] * 1e15).to_int_clamped(0, 1 << 50))
  shares = sales.split_by_weights(weights) else panic("a wine has at least one lot")
  List.filled_by(lots.size, i => Earning { lot: lots[i], euros: shares[i] })
}

pub fn Bottling.bottles(self) -> Int { @wine.volume / bottle_size }

pub fn Bottling.earned_by(self, origin: Origin?) -> Euros {
  Euros.units(@earnings.sum(it => if tally.is_within(it.lot, origin) { it.euros.units } else { 0 }))
}

// The year on its label, if it has one.
pub fn Bottling.vintage(self) -> Int? {
  for origin in @label.named {
    if origin is :year(year) { return year }
  }

  none
}

pub fn Bottling.title(self) -> Text {
  if @vintage() is some(year) {
    "{@label.name} {year}"
  } else {
    "{@label.name}, bottled {@date.year}"
  }
}

pub fn Bottling.checks(self, thresholds: Thresholds) -> List<Check> {
  claim result.size == @label.named.size
  claim every i, origin in @label.named {
    result[i] == label.check(@wine.mixture.value, origin, thresholds)
  }

  label.check_all(@wine.mixture.value, @label.named, thresholds)
}

pub fn Bottling.misses(self, thresholds: Thresholds) -> Bool {
  claim result == any origin in @label.named {
    not label.check(@wine.mixture.value, origin, thresholds).is_met
  }

  label.misses_any(@wine.mixture.value, @label.named, thresholds)
}

// The bottlings that share a name, oldest first.
pub data Range { key name: Text, bottlings: List<Bottling> }

pub fn by_name(bottlings: [Bottling]) -> List<Range> {
  var groups = Map<Text, List<Bottling>>()
  for it in bottlings { groups.get_or_insert(it.label.name, []).push(it) }
  groups.keys().map(name => Range { name, bottlings: groups[name] })
}

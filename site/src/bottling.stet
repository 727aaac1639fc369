// The wines that a book has bottled, and which harvests their sales belong to.
import time { Date }
import ./cellar { Euros, Label, Wine }
import ./estate { Harvest, Origin, Plot, bottle_size }
import ./history { Step }
import ./label { Thresholds, Verdict, falls_short, judges_label }
import ./mixture { Mixture, full_weight, is_weight, part_of, weights_add_up }
import ./tally

part proofs/bottling

// `step` is its place in the history, and `earnings` is its sales, shared among its harvests.
pub type Bottling {
  pub readonly key step: Int,
  pub readonly date: Date,
  pub readonly label: Label,
  pub readonly wine: Wine,
  pub readonly earnings: List<Earning>,
}
  claim is_shared_out(@earnings, @label.price.units * (@wine.volume / 750), @wine.mixture.value)

pub data Earning { harvest: Harvest, euros: Euros }

pub fn find_all(steps: [Step]) -> List<Bottling> {
  // Each step that fills bottles is found once, in order, with its own wine and label.
  claim result.map(it => it.step)
    == range_list(0, steps.size).filter(i => steps[i].flow?.to is some(:bottles(_)))
  claim every it in result {
    steps.get(it.step) is some(step)
      and step.flow is some(flow)
      and flow.to == :bottles(it.label)
      and step.entry.date == it.date
      and identical(flow.wine, it.wine)
  }

  var found = List<Bottling>()
  for index, step in steps {
    flow = step.flow else continue
    :bottles(label) = flow.to else continue
    earnings = share_out(label.price * (flow.wine.volume / bottle_size), flow.wine.mixture.value)
    found.push(Bottling { step: index, date: step.entry.date, label, wine: flow.wine, earnings })
  }

  found
}

// Whether each of a wine's harvests has one earning, no cent is lost or counted twice, and each
// earning follows its harvest's exact share.
spec fn is_shared_out(earnings: [Earning], sales: Int, mixture: Mixture) -> Bool {
  earnings.map(it => it.harvest) == mixture.parts.keys()
    and earnings.sum(it => it.euros.units) == sales
    and every it in earnings {
      is_fair(
        it.euros.units,
        sales,
        part_of(mixture.parts, it.harvest),
        mixture.whole.value(),
        earnings.size,
      )
    }
}

// Whether `cents` is within a cent of sales × part / whole. Rounding the weights can add
// sales × harvests / full_weight to that, which in the largest book is under a thousandth of a
// cent.
spec fn is_fair(cents: Int, sales: Int, part: Int, whole: Int, harvests: Int) -> Bool {
  (cents * whole - sales * part).abs() * full_weight < whole * (full_weight + sales * harvests)
}

// Shares money among a wine's harvests by their volumes.
fn share_out(sales: Euros, mixture: Mixture) -> List<Earning> {
  require sales >= 0.00
  claim is_shared_out(result, sales.units, mixture)

  harvests = mixture.parts.keys()
  weights = mixture.weights.values()
  shares = sales.split_by_weights(weights) else panic("a wine has at least one harvest")
  proof split_is_fair(mixture, sales.units, shares)
  List.filled_by(harvests.size, i => Earning { harvest: harvests[i], euros: shares[i] })
}

pub fn Bottling.bottles(self) -> Int { @wine.volume / bottle_size }

pub spec fn cents_of(earnings: [Earning], origin: Origin?) -> Int {
  earnings.filter(it => tally.is_within(it.harvest, origin)).sum(it => it.euros.units)
}

pub fn Bottling.earned_by(self, origin: Origin?) -> Euros {
  claim result.units == cents_of(@earnings, origin)
  claim if origin is none { result.units == @label.price.units * (@wine.volume / 750) }

  Euros.units(@earnings.sum(it => if tally.is_within(it.harvest, origin) {
    it.euros.units
  } else {
    0
  }))
}

// Between them, the plots earn just what the estate does.
pub proof fn plots_earn_it_all(earnings: [Earning]) {
  claim Plot.all.sum(plot => cents_of(earnings, :plot(plot))) == cents_of(earnings, none)

  last = earnings.last() else return
  earlier = earnings[..earnings.size - 1]
  plots_earn_it_all(earlier)

  sum_differs_at(
    Plot.all,
    Int(last.harvest.plot),
    plot => cents_of(earnings, :plot(plot)),
    plot => cents_of(earlier, :plot(plot)),
  )
}

// The first year in its name, or else the first that's listed for it.
pub fn Bottling.vintage(self) -> Int? {
  if @label.year_in_name is some(year) { return year }
  for origin in @label.named {
    if origin is :year(year) { return year }
  }

  none
}

pub fn Bottling.title(self) -> Text {
  if @label.year_in_name is not none { return @label.name }
  if @vintage() is some(year) {
    "{@label.name} {year}"
  } else {
    "{@label.name}, bottled {@date.year}"
  }
}

pub fn Bottling.verdicts(self, thresholds: Thresholds) -> List<Verdict> {
  claim judges_label(result, @wine.mixture.value, @label.named, thresholds)

  label.verdicts_on(@wine.mixture.value, @label.named, thresholds)
}

pub fn Bottling.misses(self, thresholds: Thresholds) -> Bool {
  claim result == falls_short(@wine.mixture.value, @label.named, thresholds)

  label.misses_any(@wine.mixture.value, @label.named, thresholds)
}

// The bottlings that share a name, oldest first.
pub data Shelf { key name: Text, bottlings: List<Bottling> }

pub fn shelves(bottlings: [Bottling]) -> List<Shelf> {
  bottlings.group_by(it => it.label.name).map((name, group) => Shelf { name, bottlings: group })
}

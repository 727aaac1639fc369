// Where the juice of a plot, a grape, a year or the whole estate has gone, and what it has earned.
import ./balance { Balance, shows }
import ./bottling { Bottling, cents_of }
import ./cellar { Euros, Loss }
import ./estate { Harvest, Origin, liter }
import ./figures
import ./history { Step }
import ./tally { Tally, is_within }

// The part of one bottling that came from the account's origin.
pub data Sale { key step: Int, name: Text, title: Text, liters: F64, earned: Euros }

// `cost` is only that of the juice that's been bottled or lost. What's still in the cellar has had
// no chance to earn yet, and counting it would make every plot look worse just after a harvest.
// It also has the whole of each sum in `write_offs`.
pub data Account {
  pressed: Tally,
  sales: List<Sale>,
  losses: Map<Loss, Tally>,
  in_cellar: Tally,
  write_offs: List<Euros>,
  cost: Euros,
}

// `steps` is the history up to the moment that's asked about.
pub fn Account.of(origin: Origin?, steps: [Step], bottlings: [Bottling]) -> Account {
  // It has earned just its own harvests' part of each wine that's been bottled by then.
  claim result.sales.sum(it => it.earned.units)
    == bottlings.sum(it => if it.step < steps.size { cents_of(it.earnings, origin) } else { 0 })

  // On top of what its juice cost, it bears each of its own write-offs in full, and no other.
  spec juice_cost = cost_so_far(harvest_costs(origin, steps), result.pressed, result.in_cellar)
  claim result.cost.units == juice_cost.units + steps.sum(step => cents_written_off(step, origin))

  var pressed = Tally(), in_cellar = Tally(), losses = Map<Loss, Tally>()
  for step in steps {
    flow = step.flow else continue
    if flow.from is :press(harvest, _) and is_within(harvest, origin) { pressed.add(flow.wine) }
    if flow.to is :lost(loss) {
      losses.get_or_insert(loss, Tally()).add(flow.wine, only: origin)
    }
  }

  if steps.last() is some(last) {
    for _, wine in last.after.wines { in_cellar.add(wine, only: origin) }
  }

  sales = bottlings.filter_map(it => if it.step < steps.size { sale_of(it, origin) } else { none })
  write_offs = write_offs_of(origin, steps)
  cost = cost_so_far(harvest_costs(origin, steps), pressed, in_cellar)
    + Euros.units(write_offs.sum(it => it.units))
  Account { pressed, sales, losses, in_cellar, write_offs, cost }
}

spec fn cents_written_off(step: Step, origin: Origin?) -> Int {
  if step.entry.deed is :write_off(harvest, cost) and is_within(harvest, origin) {
    cost.units
  } else {
    0
  }
}

fn write_offs_of(origin: Origin?, steps: [Step]) -> List<Euros> {
  claim result.sum(it => it.units) == steps.sum(step => cents_written_off(step, origin))

  steps.filter_map(step => step.written_off(origin))
}

spec fn cents_spent(step: Step, harvest: Harvest) -> Int {
  if step.flow?.from is some(:press(pressed, cost)) and pressed == harvest { cost.units } else { 0 }
}

// A plot may be pressed on several days of a year, and that harvest costs what they all did.
fn harvest_costs(origin: Origin?, steps: [Step]) -> Map<Harvest, Euros> {
  claim every harvest: Harvest {
    (result.get(harvest)?.units else 0)
      == if is_within(harvest, origin) { steps.sum(step => cents_spent(step, harvest)) } else { 0 }
  }

  var costs = Map<Harvest, Euros>()
  for step in steps {
    if step.flow?.from is some(:press(harvest, cost)) and is_within(harvest, origin) {
      costs.get_or_insert(harvest, 0.00) += cost
    }
  }

  costs
}

fn sale_of(bottling: Bottling, origin: Origin?) -> Sale? {
  claim (result?.earned.units else 0) == cents_of(bottling.earnings, origin)

  if not bottling.earnings.any(it => is_within(it.harvest, origin)) { return none }
  Sale {
    step: bottling.step,
    name: bottling.label.name,
    title: bottling.title(),
    liters: Tally.of(bottling.wine).liters_from(origin),
    earned: bottling.earned_by(origin),
  }
}

// A harvest's cost is spread evenly over its liters.
fn cost_so_far(costs: Map<Harvest, Euros>, pressed: Tally, in_cellar: Tally) -> Euros {
  var cents = 0.0
  for harvest, cost in costs {
    left = (in_cellar.by_harvest.get(harvest) else 0.0) / pressed.by_harvest[harvest]
    cents += F64(cost.units) * (1.0 - left)
  }

  Euros.units(cents.round().to_int() else panic("a book's costs are limited"))
}

pub fn Account.bottled(self) -> F64 { liters_of(@sales) }

pub fn Account.lost(self) -> F64 { @losses.values().sum(it => it.total()) }

pub fn Account.earned(self) -> Euros {
  claim result.units == @sales.sum(it => it.earned.units)

  earned_by(@sales)
}

pub fn liters_of(sales: [Sale]) -> F64 { sales.sum(it => it.liters) }

pub fn earned_by(sales: [Sale]) -> Euros { Euros.units(sales.sum(it => it.earned.units)) }

// The page shows whole euros, and this is the difference of the two figures that it shows.
pub fn Account.profit(self) -> Int { @earned().to_int(:half_up) - @cost.to_int(:half_up) }

pub fn Account.balance(self) -> Balance {
  claim shows(
    result,
    milliliters(@pressed.total()),
    milliliters(@bottled()),
    milliliters(@lost()),
    milliliters(@in_cellar.total()),
  )

  Balance.rounded(
    milliliters(@pressed.total()),
    milliliters(@bottled()),
    milliliters(@lost()),
    milliliters(@in_cellar.total()),
  )
}

fn milliliters(liters: F64) -> Int { figures.whole(liters * F64(liter)) }

// The sales of all the vintages of one wine.
pub data Outlet { key name: Text, sales: List<Sale> }

// The wine that took the most liters comes first.
pub fn Account.outlets(self) -> List<Outlet> {
  @sales
    .group_by(it => it.name)
    .map((name, sales) => Outlet { name, sales })
    .sorted_by(it => -milliliters(liters_of(it.sales)))
}

// Compares all that the page works out from a book with what the plain model does.
//
// The model has types of its own. Its Liquid is the page's Wine, its Batch a Bottling, its Sliders
// the Thresholds and its Advice an Allowance.
import random
import ./account { Account }
import ./allowance { Allowance }
import ./balance { Balance }
import ./bottling { Bottling }
import ./cellar { Loss, Wine }
import ./drawn_books
import ./estate { Grape, Harvest, Origin, Plot, Vessel }
import ./focus { Focus }
import ./fraction { Fraction }
import ./history { Step }
import ./label { Thresholds, Verdict }
import ./liter_prices
import ./model { Advice, Batch, Liquid, Sliders, Winery, everything }
import ./samples { is_near }
import ./tally { Tally }
import ./trail
import ./trial { Trial }

fn harvest_in_model(harvest: Harvest) -> model.Harvest {
  model.Harvest { plot: harvest.plot.label, year: "{harvest.year}" }
}

fn liquid_of(wine: Wine) -> Liquid {
  var liquid = Liquid { volume: wine.volume }
  for harvest, part in wine.mixture.parts {
    liquid.by_harvest[harvest_in_model(harvest)] =
      Fraction.ratio(part, wine.mixture.whole).scaled(wine.volume)
  }

  liquid
}

fn liters_of(liquid: Liquid, name: Str) -> F64 { liquid.milliliters_of(name).to_float() / 1000.0 }

fn origins_in(steps: [Step]) -> List<Origin> {
  Plot.all.map(it => Origin.plot(it))
    + Grape.all.map(it => Origin.grape(it))
    + history.harvest_years(steps).map(it => Origin.year(it))
}

fn compare_cellars(steps: [Step], winery: Winery) {
  cellar = steps[steps.size - 1].after
  expect (cellar.pressed, cellar.bottled, cellar.lost)
    == (winery.pressed.volume, winery.bottled.volume, winery.lost.volume)
  for vessel in Vessel.all {
    expect (cellar.wines.get(vessel).map(it => liquid_of(it)) else Liquid {})
      == (winery.vessels.get(vessel.label) else Liquid {})
  }
}

fn compare_chart(focus: Focus, steps: [Step], liquid: Liquid) {
  contents = focus.contents(steps, steps.size - 1)
  for origin in origins_in(steps) {
    liters = liters_of(liquid, origin.label())
    expect is_near(contents.liters_from(origin), liters)
    expect is_near(contents.share(origin) * F64(liquid.volume) / 1000.0, liters)
  }

  // Its journey leads back to pressings that supplied just that much of each plot.
  legs = trail.follow(focus, steps, steps.size - 1)
  pressings = legs.filter(it => steps[it.step].moved().from is :press(_, _))
  for index, plot in Plot.all {
    expect is_near(pressings.sum(it => it.by_plot[index]), liters_of(liquid, plot.label))
  }
}

fn verdict_in_model(verdict: Verdict) -> model.Verdict {
  names = verdict.origins.map(it => it.label())
  model.Verdict {
    names,
    hundredths: verdict.hundredths,
    least: verdict.threshold,
    is_met: verdict.is_met,
  }
}

fn compare_wine(wine: Bottling, batch: Batch) {
  expect (wine.title(), wine.vintage()) == (batch.title, batch.vintage)
  expect wine.bottles() == batch.bottles and liquid_of(wine.wine) == batch.liquid
  expect wine.earned_by(none).units == batch.bottles * batch.price
  expect wine.earnings.size == batch.liquid.by_harvest.size
  for earning in wine.earnings {
    exact =
      batch.liquid.by_harvest[harvest_in_model(earning.harvest)].scaled(batch.price, over: 750)
    expect (F64(earning.euros.units) - exact.to_float()).abs() < 1.0
  }

  expect wine.verdicts(Thresholds {}).map(verdict_in_model) == batch.verdicts()
  expect wine.misses(Thresholds {}) == batch.misses()
}

fn compare_account(account: Account, name: Str, winery: Winery) {
  (pressed, bottled) = (liters_of(winery.pressed, name), liters_of(winery.bottled, name))
  (lost, in_cellar) = (liters_of(winery.lost, name), liters_of(winery.in_cellar(), name))
  expect is_near(account.pressed.total(), pressed) and is_near(account.bottled(), bottled)
  expect is_near(account.lost(), lost) and is_near(account.in_cellar.total(), in_cellar)
  for loss in Loss.all {
    expected = liters_of(winery.losses.get(loss.name) else Liquid {}, name)
    expect is_near(account.losses.get(loss)?.total() else 0.0, expected)
  }

  shown = account.balance()
  expect (F64(shown.pressed) - pressed).abs() <= 0.5
  for (figure, liters) in [
    (shown.bottled, bottled),
    (shown.lost, lost),
    (shown.in_cellar, in_cellar),
  ] {
    expect (F64(figure) - liters).abs() <= 1.5
  }

  // A cost is rounded once, and an earning once for each harvest in each wine.
  expect (F64(account.cost.units) - winery.cost_of(name)).abs() <= 0.5 + 1e-6
  batches = winery.batches.filter(it => it.liquid.milliliters_of(name) != Fraction.of(0))
  expect account.sales.size == batches.size
  for index, sale in account.sales {
    batch = batches[index]
    harvests = batch.liquid.by_harvest.count((harvest, _) => harvest.counts_toward(name))
    expect (F64(sale.earned.units) - batch.earned_by(name).to_float()).abs() < F64(harvests)
    expect is_near(sale.liters, liters_of(batch.liquid, name))
  }
}

// As on the page, `bottlings` has those of the whole book, and `steps` may stop sooner.
fn compare_accounts(steps: [Step], bottlings: [Bottling], winery: Winery) {
  expect history.harvest_years(steps).map(it => "{it}") == winery.years()
  compare_account(Account.of(none, steps, bottlings), everything, winery)
  for origin in origins_in(steps) {
    compare_account(Account.of(origin, steps, bottlings), origin.label(), winery)
  }

  compare_chart(:estate, steps, winery.pressed)
  for vessel in Vessel.all {
    compare_chart(:vessel(vessel), steps, winery.vessels.get(vessel.label) else Liquid {})
  }
}

// `wineries` has the model after each line.
fn compare(book: Str, wineries: [Winery]) {
  steps = history.replay(book)
  bottlings = bottling.find_all(steps)
  prices = liter_prices.after_each(bottlings)
  for index, winery in wineries {
    so_far = steps[..steps.count(it => it.entry.line <= index + 1)]
    if so_far.is_empty() { continue }
    compare_cellars(so_far, winery)
    compare_accounts(so_far, bottlings, winery)
    latest = prices.last_where(it => it.step < so_far.size)
    for plot in Plot.all {
      expect latest?.by_plot.get(plot)?.units == winery.liter_earns(plot.label)
    }
  }

  batches = wineries[wineries.size - 1].batches
  expect bottlings.size == batches.size
  for index, wine in bottlings {
    compare_wine(wine, batches[index])
    compare_chart(:wine(wine.step), steps, batches[index].liquid)
  }
}

fn after_each_line(book: Str) -> List<Winery> {
  var wineries = List<Winery>(), winery = Winery {}
  for line in book.lines() {
    winery = winery.after(line)
    wineries.push(winery)
  }

  wineries
}

test "a drawn book gives the model's mixtures, costs, earnings and verdicts" (seed: u32) {
  turns = drawn_books.draw(seed, 40)
  compare(turns.map(it => it.line).join("\n"), turns.map(it => it.winery))
}

test "a line that the model finds impossible is refused" (seed: u32) {
  var book = ""
  for index, turn in drawn_books.draw(seed, 20) {
    for line in turn.refused { expect refused_line(book + line) == index + 1 }
    book += "{turn.line}\n"
  }
}

type Place = Int where 0 <= it <= 25
type Cents = Int where 0 <= it <= 100_000_000

// All that an account says but for its cost, and for where its sales are in the book.
fn without_cost(account: Account) -> (List<Tally>, List<(Text, F64, Int)>) {
  losses = Loss.all.map(it => account.losses.get(it) else Tally())
  sales = account.sales.map(it => (it.title, it.liters, it.earned.units))
  (losses + [account.pressed, account.in_cellar], sales)
}

test "a write-off adds just its sum to its own costs, and changes nothing else" (
  seed: u32,
  place: Place,
  plot: Plot,
  cents: Cents,
) {
  var lines = drawn_books.draw(seed, 25).map(it => it.line)
  before = history.replay(lines.join("\n"))
  date: Text = lines[min(place, 24)].cut(' ').0
  lines.insert(place, "{date} write off €{cents / 100}.{(cents % 100).zero_pad(2)} on {plot.label}")
  after = history.replay(lines.join("\n"))
  expect after.size == before.size + 1
  expect after.filter(it => it.entry.line != place + 1).map(it => it.after)
    == before.map(it => it.after)

  (old_wines, new_wines) = (bottling.find_all(before), bottling.find_all(after))
  expect new_wines.map(it => (it.wine, it.earnings, it.verdicts(Thresholds {})))
    == old_wines.map(it => (it.wine, it.earnings, it.verdicts(Thresholds {})))

  own_names: List<Text> = [everything, plot.label, plot.grape.label, date.cut('-').0]
  for origin in origins_in(after).map(it => some(it)) + [none] {
    (was, now) = (Account.of(origin, before, old_wines), Account.of(origin, after, new_wines))
    is_own = own_names.has(origin?.label() else everything)
    expect now.cost.units - was.cost.units == if is_own { cents } else { 0 }
    expect without_cost(now) == without_cost(was)
  }
}

type Fifths = Int where 0 <= it <= 5

test "a measurement is the loss of its difference, and changes no wine that's bottled" (
  seed: u32,
  fifths: Fifths,
  loss: Loss,
) {
  text = drawn_books.draw(seed, 25).map(it => "{it.line}\n").join("")
  before = history.replay(text)
  for vessel, wine in before[before.size - 1].after.wines {
    found = wine.volume * fifths / 5
    measured = history.replay(
      "{text}2030-01-01 measure {written(found)} L in {vessel.label} after {loss.name}"
    )
    expect bottling.find_all(measured) == bottling.find_all(before)
    losing = "2030-01-01 lose {written(wine.volume - found)} L from {vessel.label} to {loss.name}"
    lost = history.replay(if fifths == 5 { text } else { text + losing })
    expect measured.map(it => (it.flow, it.after)) == lost.map(it => (it.flow, it.after))
  }
}

fn written(volume: Int) -> Text { "{volume / 1000}.{(volume % 1000).zero_pad(3)}" }

fn refused_line(book: Str) -> Int? {
  _ = history.replay(book) catch problem { return problem.line }
  none
}

test "the family's book gives the model's mixtures, costs, earnings and verdicts" {
  compare(history.verdier_book, after_each_line(history.verdier_book))
}

test "the model gives the family's figures that the page tests read back" {
  winery = after_each_line(history.verdier_book).last() else panic("the book has lines")
  expect [winery.pressed, winery.bottled, winery.lost, winery.in_cellar()].map(it => it.volume)
    == [83_820_000, 64_589_250, 4_959_074, 14_271_676]
  expect Vessel.all.map(it => (winery.held(it.label) + 500) / 1000)
    == [4874, 2928, 1440, 0, 0, 669, 662, 600, 600, 600, 600, 999, 300]
  expect [everything, "Stone Terrace", "Almond Grove"].map(name => money_of(name, winery))
    == [(890_927.0, 540_254.0), (36_933.0, 67_305.0), (33_468.0, 40_144.0)]
  expect Plot.all.map(it => money_of(it.label, winery)).map(((earned, cost)) => earned - cost)
    == [143_827.0, -30_372.0, 78_580.0, 70_431.0, 11_762.0, 25_305.0, 57_817.0, -6676.0]
  expect winery.batches.count(it => it.misses()) == 5
}

// Returns what was earned and what it cost, in whole euros.
fn money_of(name: Str, winery: Winery) -> (F64, F64) {
  ((winery.earned_by(name) / 100.0).round(), (winery.cost_of(name) / 100.0).round())
}

test "the estate has the model's grapes and vessels" {
  expect Plot.all.map(it => (Text(it.label), Text(it.grape.label))) == model.grapes
  for vessel in Vessel.all { expect vessel.capacity() == model.capacity(vessel.label) }
}

fn advice_of(allowance: Allowance) -> Advice {
  stops = allowance.stops.map(stop => match stop {
    :verdict(demand) => demand.origins.map(it => it.label()).join(" and ")
    :full => Text("full")
    :runs_out => Text("runs out")
  })

  Advice { least: allowance.least, most: allowance.most, stops }
}

// Returns the model's advice on each source.
fn compare_bench(trial: Trial, winery: Winery, named: [Origin], sliders: Sliders) -> List<Advice?> {
  thresholds = Thresholds { plot: sliders.plot, grape: sliders.grape, year: sliders.year }
  (into, names) = (trial.into.label, named.map(it => it.label()))
  liquid = winery.vessels.get(into) else Liquid {}
  expect (trial.blend().map(it => liquid_of(it)) else Liquid {}) == liquid
  expect trial.verdicts(named, thresholds).map(verdict_in_model) == liquid.verdicts(names, sliders)
  expect trial.sources() == Vessel.all.filter(it => it.label != into and winery.held(it.label) > 0)

  advice = trial.sources().map(it => winery.advice(it.label, into, names, sliders))
  expect trial.sources().map(it => trial.allowance(it, named, thresholds).map(advice_of)) == advice
  advice
}

// Tries a few pours at the end of a drawn book, and returns all the advice that was given.
fn try_drawn_blend(seed: u32) -> List<Advice?> {
  turns = drawn_books.draw(seed, 20)
  text = turns.map(it => it.line).join("\n")
  steps = history.replay(text)
  var dice = random.new(seed), winery = copy turns[19].winery, given = List<Advice?>()
  into = [Vessel.keg, :barrel_1, :barrel_2, :tank_6, :tank_1][dice.below(5)]
  var trial = Trial(steps[steps.size - 1].after, into)
  pressed = origins_in(steps).filter(it => liters_of(winery.pressed, it.label()) > 0.0)

  for _ in 0..4 {
    named = pressed.filter(it => dice.below(if it is :grape(_) { 2 } else { 5 }) == 0)
    sliders = Sliders { plot: dice.below(101), grape: dice.below(101), year: dice.below(101) }
    given += compare_bench(trial, winery, named, sliders)
    from = trial.sources().get(dice.below(3)) else continue
    volume = 1 + dice.below(winery.held(from.label) * 5 / 4)
    line = "2030-01-01 move {written(volume)} L from {from.label} into {into.label}"
    winery = winery.after(line) catch _ {
      expect trial.pour(from, volume) fails _
      continue
    }

    // Once its lines are saved, the cellar is the very one that was tried.
    trial.pour(from, volume)
    saved = history.replay(trial.written_in(text))
    expect saved.size == steps.size + trial.pours.size and saved[..steps.size] == steps
    expect saved[saved.size - 1].after == trial.cellar()
    compare_cellars(saved, winery)
  }

  given
}

test "a trial gives the model's blends, verdicts and ranges, and is saved as it was tried" (
  seed: u32,
) {
  expect try_drawn_blend(seed) succeeds
}

test "the drawn trials have the cases that they're meant to try" {
  given = List.filled_by(200, seed => u32(seed)).flat_map(seed => try_drawn_blend(seed))
  ranges = given.filter_map(it => it)
  expect ranges.size < given.size and ranges.any(it => it.least > 1)
  for stop in ["full", "runs out", "Syrah", "Windmill", "2021", "Syrah and Grenache"] {
    expect ranges.any(it => it.stops.has(stop))
  }
}

test "the family's cellar gives the model's ranges for every vessel" {
  steps = history.replay(history.verdier_book)
  winery = after_each_line(history.verdier_book).last() else panic("the book has lines")
  named: List<Origin> = [:grape(:syrah), :grape(:grenache), :year(2026)]
  for into in Vessel.all {
    _ = compare_bench(Trial(steps[steps.size - 1].after, into), winery, named, Sliders {})
  }
}

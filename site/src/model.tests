// A slow, plain winery, written from README.md. It reads a book for itself, knows everything by its
// name, and keeps each harvest's milliliters in each place as an exact fraction.
//
// It must use none of the page's code, or one slip could be in both.
import ./fraction { Fraction }
import ./samples

pub const grapes: List<(Text, Text)> = [
  ("Chapel Hill", "Syrah"), ("Stone Terrace", "Syrah"), ("Old Vines", "Grenache"),
  ("Long Field", "Grenache"), ("Windmill", "Mourvèdre"), ("River Flat", "Cinsault"),
  ("North Slope", "Viognier"), ("Almond Grove", "Roussanne"),
]

pub table capacity(vessel: Str) -> Int {
  "Tank 1"                           => 8_000_000
  "Tank 2"                           => 4_500_000
  "Tank 3"                           => 2_500_000
  "Tank 4" or "Tank 5"               => 2_000_000
  "Tank 6" or "Tank 7" or "Old Cask" => 1_500_000
  "Keg"                              => 300_000
  else                               => 600_000
}

// The name of the whole estate, which no label can have.
pub const everything = "everything"

pub data Harvest { plot: Text, year: Text }

pub fn Harvest.counts_toward(self, name: Str) -> Bool {
  name == everything or name == @plot or name == @year or grapes.has((@plot, Text(name)))
}

pub data Liquid { volume: Int = 0, by_harvest: Map<Harvest, Fraction> = Map() }

pub fn Liquid.milliliters_of(self, name: Str) -> Fraction {
  var sum = Fraction.of(0)
  for harvest, milliliters in @by_harvest {
    if harvest.counts_toward(name) { sum = sum.plus(milliliters) }
  }

  sum
}

fn Liquid.portion(self, volume: Int) -> Liquid {
  var portion = Liquid { volume }
  if volume == 0 { return portion }
  for harvest, milliliters in @by_harvest {
    portion.by_harvest[harvest] = milliliters.scaled(volume, over: @volume)
  }

  portion
}

fn Liquid.add(edit self, other: Liquid) {
  @volume += other.volume
  for harvest, milliliters in other.by_harvest {
    @by_harvest[harvest] = milliliters.plus(@by_harvest.get(harvest) else Fraction.of(0))
  }
}

// All money is in cents. `vintage` is the year that the bottle shows.
pub data Batch {
  title: Text,
  vintage: Int?,
  bottles: Int,
  price: Int,
  named: List<Text>,
  liquid: Liquid,
}

pub fn Batch.earned_by(self, name: Str) -> Fraction {
  @liquid.milliliters_of(name).scaled(@price, over: 750)
}

// `least` is the percentage of the wine that the names need between them.
pub data Verdict { names: List<Text>, hundredths: Int, least: Int, is_met: Bool }

pub data Sliders { plot: Int = 95, grape: Int = 85, year: Int = 90 }

fn Liquid.verdict(self, names: [Text], least: Int) -> Verdict {
  var milliliters = Fraction.of(0)
  for name in names { milliliters = milliliters.plus(@milliliters_of(name)) }
  hundredths = milliliters.scaled(10_000, over: @volume).floor()
  Verdict { names, hundredths, least, is_met: hundredths >= least * 100 }
}

// Two or more grapes are judged together, and then each needs only 5%.
pub fn Liquid.verdicts(self, named: [Text], sliders: Sliders) -> List<Verdict> {
  var named_grapes = List<Text>(), verdicts = List<Verdict>()
  if @volume == 0 { return verdicts }
  for (_, grape) in grapes {
    if named.has(grape) and not named_grapes.has(grape) { named_grapes.push(grape) }
  }

  if named_grapes.size > 1 { verdicts.push(@verdict(named_grapes, sliders.grape)) }
  for name in named {
    least = if named_grapes.has(name) {
      if named_grapes.size > 1 { 5 } else { sliders.grape }
    } else if grapes.any(it => it.0 == name) {
      sliders.plot
    } else {
      sliders.year
    }

    verdicts.push(@verdict([name], least))
  }

  verdicts
}

pub fn Batch.verdicts(self) -> List<Verdict> { @liquid.verdicts(@named, Sliders {}) }

pub fn Batch.misses(self) -> Bool { @verdicts().any(it => not it.is_met) }

pub type Impossible {}

pub data Winery {
  vessels: Map<Text, Liquid> = Map(),
  batches: List<Batch> = [],
  losses: Map<Text, Liquid> = Map(),
  pressed: Liquid = Liquid {},
  bottled: Liquid = Liquid {},
  lost: Liquid = Liquid {},
  costs: Map<Harvest, Int> = Map(),
  written_off: Map<Harvest, Int> = Map(),
}

// Takes a line that's well written, and fails if it couldn't have happened.
pub fn Winery.after(take self, line: Str) -> Winery {
  (date, some(sentence)) = line.cut('#').0.trim().cut(' ') else return self
  match sentence.cut(' ').0 {
    "press" => @press(sentence, year: date.cut('-').0)
    "move" => for from in names(between(sentence, " from ", " into ")) {
      volume = @volume_of(between(sentence, "move ", " from "), from)
      if volume == 0 { fail Impossible {} }
      @pour(@draw(from, volume), rest(sentence, " into "))
    }
    "top" => for to in names(between(sentence, "top up ", " from ")) {
      @pour(@draw(rest(sentence, " from "), capacity(to) - @held(to)), to)
    }
    "lose" => {
      vessels = names(between(sentence, " from ", " to "))
      if vessels.all(it => @held(it) == 0) { fail Impossible {} }
      for from in vessels {
        @lose(@volume_of(between(sentence, "lose ", " from "), from), from, rest(sentence, " to "))
      }
    }
    "measure" => @measure(sentence)
    "write" => @write_off(sentence, year: date.cut('-').0)
    else => @bottle(sentence, year: date.cut('-').0)
  }

  self
}

fn Winery.press(edit self, sentence: Str, year: Str = "") {
  harvest = Harvest { plot: between(sentence, " from ", " into "), year }
  var juice = Liquid { volume: number(between(sentence, "press ", " L"), places: 3) }
  juice.by_harvest[harvest] = Fraction.of(juice.volume)
  @pour(juice, between(sentence, " into ", " costing "))
  @pressed.add(juice)
  @costs.get_or_insert(harvest, 0) += number(rest(sentence, "€"), places: 2)
}

// Wine can go missing between two readings, but it can't appear.
fn Winery.measure(edit self, sentence: Str) {
  found = number(between(sentence, "measure ", " L"), places: 3)
  place = rest(sentence, " in ")
  (list, cause) = place.cut_text(" after ")
  for vessel in names(list) {
    if found > @held(vessel) { fail Impossible {} }
    @lose(@held(vessel) - found, vessel, cause else "evaporation")
  }
}

fn Winery.write_off(edit self, sentence: Str, year: Str = "") {
  harvest = Harvest { plot: rest(sentence, " on "), year }
  if not grapes.any(it => it.0 == harvest.plot) { fail Impossible {} }
  @written_off.get_or_insert(harvest, 0) += number(between(sentence, "€", " on "), places: 2)
}

fn Winery.bottle(edit self, sentence: Str, year: Str = "") {
  (amount, from) = (between(sentence, "bottle ", " from "), between(sentence, " from ", " as "))
  bottles = @volume_of(amount, from) / 750
  if bottles == 0 { fail Impossible {} }
  liquid = @draw(from, bottles * 750)
  (price, list) = rest(sentence, "€").cut_text(" naming ")
  (name, listed) = (between(sentence, " as \"", "\" at "), list.map(it => names(it)) else [])
  vintage = (years_in(name) + listed).filter_map(it => it.to_int()).first()
  title: Text = match vintage {
    none => "{name}, bottled {year}"
    some(shown) => if years_in(name).is_empty() { "{name} {shown}" } else { name }
  }

  @bottled.add(liquid)
  @batches.push(Batch {
    title,
    vintage,
    bottles,
    price: number(price, places: 2),
    named: on_label(name, listed),
    liquid,
  })

  if amount == "all" { @lose(@held(from), from, "lees") }
}

// A label names what's listed for it, and any plot, grape or year that the wine is called after.
// Each counts once, and a number doesn't part the words of a plot's name.
fn on_label(title: Str, listed: List<Text>) -> List<Text> {
  words = title.replace("-", " ").words().list().filter(it => it.to_int() is none)
  spaced = " {words.join(" ")} "
  called = (grapes.map(it => it.0) + grapes.map(it => it.1)).filter(it => spaced.contains(" {it} "))
  var named = List<Text>()
  for name in listed + called + years_in(title) {
    if not named.has(name) { named.push(name) }
  }

  named
}

fn years_in(title: Str) -> List<Text> {
  var years = List<Text>()
  for word in title.replace("-", " ").words() {
    for year in 2000..=2099 {
      if word == "{year}" { years.push(word) }
    }
  }

  years
}

fn Winery.lose(edit self, volume: Int, from: Str, cause: Str) {
  liquid = @draw(from, volume)
  @lost.add(liquid)
  @losses.get_or_insert(cause, Liquid {}).add(liquid)
}

pub fn Winery.held(self, vessel: Str) -> Int { @vessels.get(vessel)?.volume else 0 }

fn Winery.volume_of(self, amount: Str, vessel: Str) -> Int {
  if amount.strip_suffix(" L") is some(liters) { return number(liters, places: 3) }
  if amount.strip_suffix("%") is some(percent) {
    return @held(vessel) * number(percent, places: 2) / 10_000
  }

  @held(vessel)
}

fn Winery.draw(edit self, vessel: Str, volume: Int) -> Liquid {
  edit liquid = @vessels.get_or_insert(vessel, Liquid {})
  if volume > liquid.volume { fail Impossible {} }
  drawn = liquid.portion(volume)
  liquid = liquid.portion(liquid.volume - volume)
  drawn
}

fn Winery.pour(edit self, liquid: Liquid, vessel: Str) {
  if @held(vessel) + liquid.volume > capacity(vessel) { fail Impossible {} }
  @vessels.get_or_insert(vessel, Liquid {}).add(liquid)
}

// `stops` has each verdict's names, and then "full" and "runs out".
pub data Advice { least: Int, most: Int, stops: List<Text> }

// What may go in, found by trying amounts. A share only ever moves one way as more is poured.
pub fn Winery.advice(self, from: Str, into: Str, named: [Text], sliders: Sliders) -> Advice? {
  limit = min(@held(from), capacity(into) - @held(into))
  if limit == 0 { return none }
  var least = 1, most = limit
  for first in @blend(from, into, 1).verdicts(named, sliders) {
    // This finds the last amount that has the same verdict as a single milliliter.
    var same = 1, other = limit + 1
    while other - same > 1 {
      middle = (same + other) / 2
      is_met = @blend(from, into, middle).verdict(first.names, first.least).is_met
      if is_met == first.is_met { same = middle } else { other = middle }
    }

    if first.is_met { most = min(most, same) } else { least = max(least, other) }
  }

  if least > most { return none }
  missed = @blend(from, into, most + 1).verdicts(named, sliders).filter(it => not it.is_met)
  var stops = missed.map(it => it.names.join(" and "))
  if @held(into) + most == capacity(into) { stops.push("full") }
  if most == @held(from) { stops.push("runs out") }
  Advice { least, most, stops }
}

// This supposes that there's enough wine and room.
fn Winery.blend(self, from: Str, into: Str, volume: Int) -> Liquid {
  var blend = @vessels[from].portion(volume)
  blend.add(@vessels.get(into) else Liquid {})
  blend
}

pub fn Winery.in_cellar(self) -> Liquid {
  var all = Liquid {}
  for _, liquid in @vessels { all.add(liquid) }
  all
}

pub fn Winery.earned_by(self, name: Str) -> F64 {
  @batches.sum(it => it.earned_by(name).to_float())
}

// The average price of a liter of its wines, by its liters in each, to the nearest cent.
pub fn Winery.liter_earns(self, name: Str) -> Int? {
  milliliters = @bottled.milliliters_of(name)
  if milliliters == Fraction.of(0) { return none }
  var cents = Fraction.of(0)
  for batch in @batches { cents = cents.plus(batch.earned_by(name)) }
  cents.over(milliliters).scaled(1000).plus(Fraction.of(1).scaled(1, over: 2)).floor()
}

// A harvest's cost is spread over its liters, and counts as they're bottled or lost. A write-off
// counts in full at once.
pub fn Winery.cost_of(self, name: Str) -> F64 {
  var cents = 0.0
  for harvest, cost in @costs {
    if not harvest.counts_toward(name) { continue }
    gone = [@bottled, @lost].sum(it => it.by_harvest.get(harvest)?.to_float() else 0.0)
    cents += F64(cost) * gone / @pressed.by_harvest[harvest].to_float()
  }

  for harvest, cost in @written_off {
    if harvest.counts_toward(name) { cents += F64(cost) }
  }

  cents
}

pub fn Winery.years(self) -> List<Text> {
  var years = List<Text>()
  for harvest in @costs.keys() + @written_off.keys() {
    if not years.has(harvest.year) { years.push(harvest.year) }
  }

  years.sorted()
}

fn rest(text: Str, start: Str) -> Text {
  text.cut_text(start).1 else panic("no “{start}” in {text}")
}

fn between(text: Str, start: Str, end: Str) -> Text { rest(text, start).cut_text(end).0 }

fn names(list: Str) -> List<Text> { list.split(',').list().map(it => Text(it.trim())) }

// Reads "12.5" with three places as 12500.
fn number(text: Str, places: Int = 0) -> Int {
  (whole, decimals) = text.cut('.')
  "{whole}{(decimals else "").pad_end(places, '0')}".to_int() else panic("{text} isn't a number")
}

test "the model gives the small book's figures, which were worked out by hand" {
  var winery = Winery {}
  for line in samples.small_book.lines() { winery = winery.after(line) }
  expect (winery.pressed.volume, winery.bottled.volume, winery.lost.volume)
    == (1_600_000, 450_000, 130_000)
  expect winery.in_cellar().milliliters_of("Chapel Hill") == Fraction.of(408_000)
  expect (winery.earned_by("Chapel Hill"), winery.cost_of("Chapel Hill")) == (480_000.0, 78_400.0)
  expect winery.batches.map(it => (it.bottles, it.verdicts()[0])) == [
    (400, Verdict { names: ["Syrah"], hundredths: 8000, least: 85, is_met: false }),
    (200, Verdict { names: ["Syrah"], hundredths: 9000, least: 85, is_met: true }),
  ]
}

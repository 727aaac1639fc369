// Reads a cellar book, which has a dated sentence on each line.
import text_search { fold }
import time { Date }
import ./cellar { Destination, Euros, Label, Loss, Source }
import ./estate { Grape, Harvest, Origin, Plot, Vessel, grape_origins, plot_origins }
import ./words

type Liters = Decimal(3)
type Percentage = Decimal(2)

// This keeps every sum of money far from overflowing.
const most_euros: Euros = 1_000_000.00

const digit = ascii_set("0123456789")

pub type Milliliters = Int where it > 0
pub type Reading = Int where it >= 0
pub type Hundredths = Int where 0 < it <= 10_000

// How much an entry moves. All but the first depend on what the vessels hold at the time.
pub type Amount =
  | milliliters(Milliliters)
  | hundredths_of_percent(Hundredths)
  | all
  | enough_to_fill
  // This is a measurement, which loses whatever it didn't find. The reading is in milliliters.
  | down_to(Reading)

pub data Transfer { amount: Amount, from: Source, to: Destination }
  where amount is not :down_to(_) or (from is :vessel(_) and to is :lost(_))

// A write-off is the cost of a harvest that failed, and moves no wine.
pub type Deed = transfer(Transfer) | write_off(harvest: Harvest, cost: Euros)

pub data Entry { line: Int, date: Date, deed: Deed, note: Text }

// A line has an entry for each vessel in its list, and `bottle all` has a second for its dregs.
pub data Line { date: Date, entries: List<Entry> }

// The vessels that a line draws on, each once.
pub fn Line.sources(self) -> List<Vessel> {
  Vessel.all.filter(
    vessel => @entries.any(
      it => it.deed is :transfer(transfer) and transfer.from == :vessel(vessel)
    )
  )
}

pub data Problem { line: Int, reason: Text }

pub table Verb | word: Str   | example: Str {
  press        | "press"     | "press 1400 L from Windmill into Tank 6 costing €9000"
  move         | "move"      | "move 250 L from Tank 6 into Keg"
  top_up       | "top up"    | "top up Barrel 1, Barrel 2 from Keg"
  lose         | "lose"      | "lose 1.5% from Barrel 1, Barrel 2 to evaporation"
  measure      | "measure"   | "measure 591.5 L in Barrel 1, Barrel 2 after evaporation"
  bottle       | "bottle"    | `bottle all from Tank 3 as "White" at €14 naming Viognier, 2026`
  write_off    | "write off" | "write off €15900 on River Flat"
}

type Unreadable { reason: Text }

pub fn read(book: Str) -> List<Line> {
  var lines = List<Line>()
  for index, text in book.lines() {
    (sentence, note) = text.cut('#')
    if sentence.is_blank() { continue }
    line = index + 1
    (date, deeds) = read_sentence(sentence) catch e { fail Problem { line, reason: e.reason } }

    if lines.last() is some(last) and date < last.date {
      fail Problem { line, reason: "This is dated before the entry above it." }
    }

    entries = deeds.map(deed => Entry { line, date, deed, note: (note else "").trim() })
    lines.push(Line { date, entries })
  }

  lines
}

fn read_sentence(sentence: Str) -> (Date, List<Deed>) {
  spaced = sentence.words().list().join(" ")
  (first, rest) = spaced.cut(' ')
  date = Date.parse(first) else fail Unreadable { reason: "Begin with a date, such as 2026-09-14." }
  for verb in Verb.all {
    if rest?.strip_prefix(verb.word) is some(details) {
      return (date, read_details(verb, details, date.year))
    }
  }

  fail Unreadable {
    reason: "After the date, write press, move, top up, lose, measure, bottle or write off.",
  }
}

fn read_details(verb: Verb, details: Str, year: Int) -> List<Deed> {
  match verb {
    :press => read_pressing(details, year)
    :move => {
      parts = split(details, [" from ", " into "], verb)
      (amount, to) = (read_amount(parts[0]), read_vessel(parts[2]))
      read_vessels(parts[1]).map(from => between(from, to, amount))
    }
    :top_up => {
      parts = split(details, [" from "], verb)
      from = read_vessel(parts[1])
      read_vessels(parts[0]).map(to => between(from, to, :enough_to_fill))
    }
    :lose => {
      parts = split(details, [" from ", " to "], verb)
      (amount, loss) = (read_amount(parts[0]), read_loss(parts[2]))
      read_vessels(parts[1]).map(from => lost_from(from, loss, amount))
    }
    :measure => read_measurement(details)
    :bottle => read_bottling(details)
    :write_off => {
      parts = split(details, [" on "], verb)
      [Deed.write_off(Harvest { plot: read_plot(parts[1]), year }, read_euros(parts[0]))]
    }
  }
}

fn between(from: Vessel, to: Vessel, amount: Amount) -> Deed {
  if from == to {
    fail Unreadable { reason: "{from.label} can't be poured into itself." }
  }

  Deed.transfer(Transfer { amount, from: :vessel(from), to: :vessel(to) })
}

fn lost_from(from: Vessel, loss: Loss, amount: Amount) -> Deed {
  Deed.transfer(Transfer { amount, from: :vessel(from), to: :lost(loss) })
}

fn read_measurement(details: Str) -> List<Deed> {
  parts = split(details, [" in "], :measure)
  reading = parse_reading(parts[0]) else fail Unreadable {
    reason: "“{parts[0]}” isn't a reading. Write 0 L or more, with up to three decimals, as in 591.5 L.",
  }

  (vessels, cause) = parts[1].cut_text(" after ")
  loss = if cause is some(name) { read_loss(name) } else { Loss.evaporation }
  read_vessels(vessels).map(from => lost_from(from, loss, :down_to(reading)))
}

fn read_pressing(details: Str, year: Int) -> List<Deed> {
  parts = split(details, [" from ", " into ", " costing "], :press)
  amount = read_amount(parts[0])
  if amount is not :milliliters(_) { fail Unreadable { reason: "Give a pressing in liters." } }
  (harvest, to) = (Harvest { plot: read_plot(parts[1]), year }, read_vessel(parts[2]))
  [Deed.transfer(Transfer { amount, from: :press(harvest, read_euros(parts[3])), to: :vessel(to) })]
}

// When a whole vessel is bottled, whatever doesn't fill a last bottle is lost with the lees.
fn read_bottling(details: Str) -> List<Deed> {
  parts = split(details, [" from ", ` as "`, `" at `], :bottle)
  (amount, from) = (read_amount(parts[0]), Source.vessel(read_vessel(parts[1])))
  if parts[2].is_empty() { fail Unreadable { reason: "Give the wine a name." } }
  (price, names) = parts[3].cut_text(" naming ")
  listed: List<Origin> = if names is some(list) {
    list.split(',').list().map(read_origin)
  } else {
    []
  }

  years = years_in(parts[2])
  var named = List<Origin>()
  for origin in listed + called_after(parts[2]) + years.map(it => Origin.year(it)) {
    if not named.has(origin) { named.push(origin) }
  }

  label = Label { name: parts[2], price: read_euros(price), named, year_in_name: years.first() }
  bottling = Deed.transfer(Transfer { amount, from, to: :bottles(label) })
  if amount is :all {
    [bottling, Deed.transfer(Transfer { amount, from, to: :lost(:lees) })]
  } else {
    [bottling]
  }
}

// A wine's name is on its label too.
fn called_after(name: Str) -> List<Origin> {
  origins = plot_origins + grape_origins
  written = words.of_letters(name)
  origins.filter(it => written.contains(words.of_letters(it.label())))
}

// Other numbers, as in "Cuvée 1892", aren't taken for a vintage.
fn years_in(name: Str) -> List<Int> {
  written = words.of_letters_and_digits(name)
  written.words()
    .list()
    .filter_map(word => if word.size == 4 { word.parse_digits(10) } else { none })
    .filter(number => 2000 <= number <= 2099)
}

// Returns what's before, between and after the keywords, which have to come in order.
fn split(details: Str, keywords: [Str], verb: Verb) -> List<Text> {
  var parts = List<Text>(), rest = details
  for keyword in keywords {
    (part, some(after)) = rest.cut_text(keyword)
      else fail Unreadable { reason: "Write it like this: {verb.example}" }
    parts.push(part.trim())
    rest = after
  }

  parts.push(rest.trim())
  parts
}

fn read_amount(text: Str) -> Amount {
  if text == "all" { return :all }
  if text.strip_suffix("L") is some(number) and read_liters(number) is some(volume) {
    return :milliliters(volume)
  }

  if text.strip_suffix("%") is some(number) and Percentage.read(number.trim()) is some(share) {
    if 0 < share.units <= 10_000 { return :hundredths_of_percent(share.units) }
  }

  fail Unreadable { reason: "“{text}” isn't an amount such as 12.5 L, 2% or all." }
}

pub fn read_liters(number: Str) -> Milliliters? { Milliliters.of(try in_milliliters(number)) }

// Unlike any other amount, a reading may be 0 L.
fn parse_reading(text: Str) -> Reading? {
  Reading.of(try in_milliliters(try text.strip_suffix("L")))
}

fn in_milliliters(liters: Str) -> Int? { Liters.read(liters.trim())?.units }

pub fn write_move(date: Date, volume: Int, from: Vessel, to: Vessel) -> Text {
  liters = Liters.units(volume).text().without_trailing_zeros()
  "{date} move {liters} L from {from.label} into {to.label}"
}

fn read_euros(text: Str) -> Euros {
  number = text.strip_prefix("€") else text

  // Many people put a point between the thousands, so €10.850 could mean either of two sums.
  if number.cut('.') is (whole, some(decimals)) and decimals.skip(0, digit) > 2 {
    choices = "€{number.replace(".", "")} or €{whole}.{decimals.first_bytes(2)}"
    fail Unreadable {
      reason: "“{text}” has more than two digits after its point. Write {choices}.",
    }
  }

  if Euros.read(number) is some(euros) and 0.00 <= euros <= most_euros { return euros }
  fail Unreadable { reason: "“{text}” isn't a sum from €0 to €1000000, such as €12.50." }
}

fn read_vessels(list: Str) -> List<Vessel> {
  list.split(',').list().map(it => read_vessel(it.trim()))
}

fn read_vessel(name: Str) -> Vessel {
  Vessel.all.first_where(it => fold(it.label) == fold(name))
    else fail Unreadable { reason: "There's no vessel called “{name}”." }
}

fn read_loss(name: Str) -> Loss {
  Loss.from_name(fold(name))
    else fail Unreadable { reason: "Wine is lost to evaporation, lees or spillage." }
}

fn read_plot(name: Str) -> Plot {
  find_plot(name) else fail Unreadable { reason: "There's no plot called “{name}”." }
}

fn find_plot(name: Str) -> Plot? { Plot.all.first_where(it => fold(it.label) == fold(name)) }

fn read_origin(text: Str) -> Origin {
  name = text.trim()
  if find_plot(name) is some(plot) { return :plot(plot) }
  if Grape.all.first_where(it => fold(it.label) == fold(name)) is some(grape) {
    return :grape(grape)
  }

  if name.size == 4 and name.parse_digits(10) is some(year) { return :year(year) }
  fail Unreadable { reason: "“{name}” isn't a plot, a grape or a year." }
}

// Replays a cellar book, and keeps the cellar as it was after each entry.
import ./book { Amount, Entry, Problem }
import ./cellar { Cellar, Refusal, Wine, is_transfer }
import ./estate { bottle_size }
import ./figures

pub const verdier_book: Str = embed "verdier.txt"

// Without these limits, a book could freeze the page. Exact fractions grow with every blend, so the
// second limit is on the bits in all the mixtures that a book makes.
const most_entries = 1000
const most_bits = 50_000_000

// `wine` is what the entry moved.
pub data Step { entry: Entry, wine: Wine, after: Cellar }

spec fn cellar_after(steps: [Step]) -> Cellar { steps.last()?.after else Cellar() }

// Whether a step's wine and cellar are what its entry makes of the cellar before it.
spec fn follows(step: Step, before: Cellar) -> Bool {
  is_volume_of(step.entry, before, step.wine.volume)
    and is_transfer(before, step.entry.from, step.entry.to, step.wine, step.after)
}

// Whether the steps have just these entries, in order, less any loss or topping up that came to
// nothing.
spec fn has_entries(steps: [Step], entries: [Entry]) -> Bool {
  entry = entries.last() else return steps.is_empty()
  earlier = entries[..entries.size - 1]
  if steps.last() is some(step)
      and step.entry == entry
      and has_entries(steps[..steps.size - 1], earlier) {
    return true
  }

  (entry.to is :lost(_) or entry.amount is :enough_to_fill)
    and is_volume_of(entry, cellar_after(steps), 0)
    and has_entries(steps, earlier)
}

pub fn replay(text: Str) -> List<Step> {
  claim if succeeds {
    every i, step in result { follows(step, cellar_after(result[..i])) }
  }

  claim if succeeds {
    not result.is_empty() and has_entries(result, book.read(text))
  }

  entries = book.read(text)
  if entries.get(most_entries) is some(extra) {
    fail Problem { line: extra.line, reason: "A book can have at most {most_entries} entries." }
  }

  var cellar = Cellar(), steps = List<Step>(), bits = 0
  for at, entry in entries {
    invariant identical(cellar, cellar_after(steps))
    invariant every i, step in steps { follows(step, cellar_after(steps[..i])) }
    invariant has_entries(steps, entries[..at])

    volume = measure(entry, cellar)
    if volume > 0 {
      wine = cellar.transfer(entry.from, entry.to, volume) catch refusal {
        fail Problem { line: entry.line, reason: explain(refusal) }
      }

      steps.push(Step { entry, wine, after: cellar })
      bits += bits_made_by(entry, cellar)
      if bits > most_bits {
        fail Problem {
          line: entry.line,
          reason: "By here, the blends are too tangled to follow exactly.",
        }
      }
    } else if not may_be_idle(entry) {
      fail Problem { line: entry.line, reason: "There's too little wine there to do this." }
    }
  }

  if steps.is_empty() {
    fail Problem { line: 1, reason: "A book needs at least one pressing." }
  }

  steps
}

// Whether `volume` is the most whole milliliters, or whole bottles, that an entry's amount allows.
spec fn is_volume_of(entry: Entry, before: Cellar, volume: Int) -> Bool {
  unit = if entry.to is :bottles(_) { 750 } else { 1 }
  ten_thousandths = match (entry.amount, entry.from, entry.to) {
    (:milliliters(milliliters), _, _) => milliliters * 10_000
    (:hundredths_of_percent(share), :vessel(from), _) => before.held(from) * share
    (:all, :vessel(from), _) => before.held(from) * 10_000
    (:enough_to_fill, _, :vessel(to)) => before.room(to) * 10_000
    else => 0
  }

  volume % unit == 0 and volume * 10_000 <= ten_thousandths < (volume + unit) * 10_000
}

// Returns how many milliliters an entry moves. Only whole bottles are filled.
fn measure(entry: Entry, cellar: Cellar) -> Int {
  claim is_volume_of(entry, cellar, result)

  held = if entry.from is :vessel(vessel) { cellar.held(vessel) } else { 0 }
  volume = match entry.amount {
    :milliliters(milliliters) => milliliters
    :hundredths_of_percent(share) => held * share / 10_000
    :all => held
    :enough_to_fill => if entry.to is :vessel(vessel) { cellar.room(vessel) } else { 0 }
  }

  if entry.to is :bottles(_) { volume / bottle_size * bottle_size } else { volume }
}

// Even a lot with a short fraction takes about as long as another thousand bits would.
fn bits_made_by(entry: Entry, after: Cellar) -> Int {
  :vessel(vessel) = entry.to else return 0
  mixture = after.wines[vessel].mixture
  mixture.parts.size * (mixture.whole.bit_length() + 1000)
}

// A full barrel needs no topping up and an empty one loses nothing, and neither is a mistake.
fn may_be_idle(entry: Entry) -> Bool { entry.amount is :enough_to_fill or entry.to is :lost(_) }

fn explain(refusal: Refusal) -> Text {
  match refusal {
    :too_little(vessel, held) => "{vessel.label} only holds {figures.exact_liters(held)} by then."
    :too_full(vessel, room) => "{vessel.label} only has room for {figures.exact_liters(room)}."
  }
}

pub data YearStart { key year: Int, step: Int }

pub fn year_starts(steps: [Step]) -> List<YearStart> {
  var starts = List<YearStart>()
  for index, step in steps {
    year = step.entry.date.year
    if starts.last()?.year != year { starts.push(YearStart { year, step: index }) }
  }

  starts
}

pub fn harvest_years(steps: [Step]) -> List<Int> {
  claim every year: Int {
    result.has(year) == any step in steps { step.entry.from is :press(lot, _) and lot.year == year }
  }

  claim every later in 0..result.size { not result[..later].has(result[later]) }

  var years = List<Int>()
  for step in steps {
    if step.entry.from is :press(lot, _) and not years.has(lot.year) { years.push(lot.year) }
  }

  years
}

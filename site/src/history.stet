// Replays a cellar book, and keeps the cellar as it was after each entry.
import ./book { Amount, Entry, Problem, Transfer }
import ./cellar { Cellar, Destination, Euros, Refusal, Source, Wine, is_transfer }
import ./estate { Origin, Vessel, bottle_size }
import ./figures
import ./tally { is_within }

pub const verdier_book: Str = embed "verdier.txt"

// Without these limits, a book could freeze the page. Exact fractions grow with every blend, so the
// second limit is on the bits in all the mixtures that a book makes.
const most_entries = 1000
const most_bits = 50_000_000

pub data Flow { from: Source, to: Destination, wine: Wine }

// `flow` is the wine that the entry moved, and is none for a write-off.
pub data Step { entry: Entry, flow: Flow?, after: Cellar }

// This is for a step that's known to have moved wine, such as one on a trail.
pub fn Step.moved(self) -> read Flow { @flow else panic("a write-off moves no wine") }

// The sum that this step writes off, if it's a write-off that counts toward `origin`.
pub fn Step.written_off(self, origin: Origin?) -> Euros? {
  if @entry.deed is :write_off(lot, cost) and is_within(lot, origin) { cost } else { none }
}

spec fn cellar_after(steps: [Step]) -> Cellar { steps.last()?.after else Cellar() }

// Whether a step's wine and cellar are what its entry makes of the cellar before it.
spec fn follows(step: Step, before: Cellar) -> Bool {
  match step.entry.deed {
    :write_off(_, _) => step.flow is none and identical(step.after, before)
    :transfer(transfer) => step.flow is some(flow)
      and flow.from == transfer.from
      and flow.to == transfer.to
      and is_volume_of(transfer, before, flow.wine.volume)
      and is_transfer(before, transfer.from, transfer.to, flow.wine, step.after)
  }
}

// The vessel and the reading, if this entry is a measurement.
spec fn measured_by(entry: Entry) -> (Vessel, Int)? {
  :transfer(transfer) = entry.deed else return none
  (:down_to(reading), :vessel(vessel)) = (transfer.amount, transfer.from) else return none
  (vessel, reading)
}

// A measurement never makes wine or bottles any, and changes no mixture and no other vessel.
spec fn is_harmless_if_measured(step: Step, before: Cellar) -> Bool {
  (vessel, reading) = measured_by(step.entry) else return true
  reading <= before.held(vessel)
    and step.after.pressed == before.pressed
    and step.after.bottled == before.bottled
    and step.after.lost == before.lost + before.held(vessel) - reading
    and (every other: Vessel {
      other == vessel or identical(step.after.wines.get(other), before.wines.get(other))
    })
    and if step.after.wines.get(vessel) is some(left) {
      before.wines.get(vessel) is some(held) and identical(left.mixture, held.mixture)
    }
}

// Whether a line of the book has found any wine: it has moved some, or one of its vessels has some.
spec fn finds_wine(line: Int, all_entries: [Entry], steps: [Step]) -> Bool {
  steps.last()?.entry.line == line or any entry in all_entries {
    entry.line == line
      and entry.deed is :transfer(transfer)
      and transfer.from is :vessel(vessel)
      and cellar_after(steps).held(vessel) > 0
  }
}

// Whether the steps have just these entries, in order, less any loss, measurement or topping up
// that came to nothing. Such a loss is on a line that found wine, so a slip of the pen can't hide
// one. With a step or without, each measurement leaves just what it read.
spec fn has_entries(steps: [Step], entries: [Entry], all_entries: [Entry]) -> Bool {
  entry = entries.last() else return steps.is_empty()
  if measured_by(entry) is some((vessel, reading)) and cellar_after(steps).held(vessel) != reading {
    return false
  }

  earlier = entries[..entries.size - 1]
  if steps.last() is some(step)
      and step.entry == entry
      and has_entries(steps[..steps.size - 1], earlier, all_entries) {
    return true
  }

  entry.deed is :transfer(transfer)
    and (transfer.amount is :enough_to_fill | :down_to(_)
      or (transfer.to is :lost(_) and finds_wine(entry.line, all_entries, steps)))
    and is_volume_of(transfer, cellar_after(steps), 0)
    and has_entries(steps, earlier, all_entries)
}

pub fn replay(text: Str) -> List<Step> {
  claim if succeeds {
    every i, step in result { follows(step, cellar_after(result[..i])) }
  }

  claim if succeeds {
    not result.is_empty() and has_entries(result, book.read(text), book.read(text))
  }

  claim if succeeds {
    every i, step in result { is_harmless_if_measured(step, cellar_after(result[..i])) }
  }

  entries = book.read(text)
  if entries.get(most_entries) is some(extra) {
    fail Problem { line: extra.line, reason: "A book can have at most {most_entries} entries." }
  }

  var cellar = Cellar(), steps = List<Step>(), bits = 0
  for at, entry in entries {
    invariant identical(cellar, cellar_after(steps))

    // Every step so far, whether it's a transfer or a write-off, follows from the one before it.
    invariant every i, step in steps { follows(step, cellar_after(steps[..i])) }
    invariant has_entries(steps, entries[..at], entries)

    :transfer(transfer) = entry.deed else {
      steps.push(Step { entry, flow: none, after: cellar })
      continue
    }

    (from, to, volume) = (transfer.from, transfer.to, volume_of(transfer, cellar))

    // Wine that's found beyond the book's figure was never pressed, and would upset the balance.
    if from is :vessel(vessel) and volume < 0 {
      reason = explain(:too_little(vessel, cellar.held(vessel)))
      fail Problem { line: entry.line, reason: "{reason} A reading can't be more than that." }
    }

    if volume > 0 {
      wine = cellar.transfer(from, to, volume) catch refusal {
        fail Problem { line: entry.line, reason: explain(refusal) }
      }

      steps.push(Step { entry, flow: Flow { from, to, wine }, after: cellar })
      bits += bits_made_by(transfer, cellar)
      if bits > most_bits {
        fail Problem {
          line: entry.line,
          reason: "By here, the blends are too tangled to follow exactly.",
        }
      }
    } else if not may_be_idle(transfer) {
      fail Problem { line: entry.line, reason: "There's too little wine there to do this." }
    } else if steps.last()?.entry.line != entry.line and is_loss(transfer) {
      // Its line has moved nothing so far, so the cellar is still as that began.
      listed = sources_on(entry.line, entries)
      if listed.all(it => cellar.held(it) == 0) {
        names = listed.map(it => it.label).join(" or ")
        fail Problem { line: entry.line, reason: "There's no wine to lose in {names} by then." }
      }
    }
  }

  if steps.is_empty() {
    fail Problem { line: 1, reason: "A book needs at least one pressing or write-off." }
  }

  steps
}

// Whether `volume` is the most whole milliliters, or whole bottles, that an entry's amount allows.
spec fn is_volume_of(transfer: Transfer, before: Cellar, volume: Int) -> Bool {
  unit = if transfer.to is :bottles(_) { 750 } else { 1 }
  ten_thousandths = match (transfer.amount, transfer.from, transfer.to) {
    (:milliliters(milliliters), _, _) => milliliters * 10_000
    (:hundredths_of_percent(share), :vessel(from), _) => before.held(from) * share
    (:all, :vessel(from), _) => before.held(from) * 10_000
    (:enough_to_fill, _, :vessel(to)) => before.room(to) * 10_000
    (:down_to(reading), :vessel(from), _) => (before.held(from) - reading) * 10_000
    else => 0
  }

  volume % unit == 0 and volume * 10_000 <= ten_thousandths < (volume + unit) * 10_000
}

// Returns how many milliliters an entry moves, which is negative for a reading above the book's
// figure. Only whole bottles are filled.
fn volume_of(transfer: Transfer, cellar: Cellar) -> Int {
  claim is_volume_of(transfer, cellar, result)

  held = if transfer.from is :vessel(vessel) { cellar.held(vessel) } else { 0 }
  volume = match transfer.amount {
    :milliliters(milliliters) => milliliters
    :hundredths_of_percent(share) => held * share / 10_000
    :all => held
    :enough_to_fill => if transfer.to is :vessel(vessel) { cellar.room(vessel) } else { 0 }
    :down_to(reading) => held - reading
  }

  if transfer.to is :bottles(_) { volume / bottle_size * bottle_size } else { volume }
}

// Even a lot with a short fraction takes about as long as another thousand bits would.
fn bits_made_by(transfer: Transfer, after: Cellar) -> Int {
  :vessel(vessel) = transfer.to else return 0
  mixture = after.wines[vessel].mixture
  mixture.parts.size * (mixture.whole.bit_length() + 1000)
}

// A full barrel needs no topping up, an empty one in a list loses nothing and a reading may agree
// with the book, and none of those is a mistake.
fn may_be_idle(transfer: Transfer) -> Bool {
  transfer.amount is :enough_to_fill or transfer.to is :lost(_)
}

fn is_loss(transfer: Transfer) -> Bool {
  transfer.to is :lost(_) and transfer.amount is not :down_to(_)
}

// The vessels that a line draws from, each once.
fn sources_on(line: Int, entries: [Entry]) -> List<Vessel> {
  on_line = entries.filter(it => it.line == line)
  Vessel.all.filter(
    vessel => on_line.any(it => it.deed is :transfer(transfer) and transfer.from == :vessel(vessel))
  )
}

pub fn explain(refusal: Refusal) -> Text {
  match refusal {
    :too_little(vessel, held) => "{vessel.label} only holds {figures.exact_liters(held)} by then."
    :too_full(vessel, room) => "{vessel.label} only has room for {figures.exact_liters(room)}."
  }
}

pub data YearStart { key year: Int, step: Int }

pub fn year_starts(steps: [Step]) -> List<YearStart> {
  var starts = List<YearStart>()
  for index, step in steps {
    year = step.entry.date.year
    if starts.last()?.year != year { starts.push(YearStart { year, step: index }) }
  }

  starts
}

// The years that have a pressing or a write-off.
pub fn harvest_years(steps: [Step]) -> List<Int> {
  claim every year: Int {
    result.has(year) == any step in steps {
      (step.flow is some(flow) and flow.from is :press(pressed, _) and pressed.year == year)
        or (step.entry.deed is :write_off(failed, _) and failed.year == year)
    }
  }

  claim every later in 0..result.size { not result[..later].has(result[later]) }

  var years = List<Int>()
  for step in steps {
    if step.flow?.from is some(:press(lot, _)) and not years.has(lot.year) { years.push(lot.year) }
    if step.entry.deed is :write_off(lot, _) and not years.has(lot.year) { years.push(lot.year) }
  }

  years
}

// Replays a cellar book, and keeps the cellar as it was after each entry.
import ./book { Entry, Line, Problem, Transfer }
import ./cellar { Cellar, Destination, Euros, Source, Wine, is_transfer }
import ./estate { Origin, Vessel, bottle_size }
import ./refuse
import ./tally { is_within }

pub const verdier_book: Str = embed "verdier.txt"

pub data Flow { from: Source, to: Destination, wine: Wine }

// `flow` is the wine that the entry moved, and is none for a write-off.
pub data Step { entry: Entry, flow: Flow?, after: Cellar }

// This is for a step that's known to have moved wine, such as one on a trail.
pub fn Step.moved(self) -> read Flow { @flow else panic("a write-off moves no wine") }

// The sum that this step writes off, if it's a write-off that counts toward `origin`.
pub fn Step.written_off(self, origin: Origin?) -> Euros? {
  if @entry.deed is :write_off(harvest, cost) and is_within(harvest, origin) { cost } else { none }
}

spec fn cellar_after(steps: [Step]) -> Cellar { steps.last()?.after else Cellar() }

// Whether a step's wine and cellar are what its entry makes of the cellar before it.
spec fn follows(step: Step, before: Cellar) -> Bool {
  match step.entry.deed {
    :write_off(_, _) => step.flow is none and identical(step.after, before)
    :transfer(transfer) => step.flow is some(flow)
      and flow.from == transfer.from
      and flow.to == transfer.to
      and is_volume_of(transfer, before, flow.wine.volume)
      and is_transfer(before, transfer.from, transfer.to, flow.wine, step.after)
  }
}

// The vessel and the reading, if this entry is a measurement.
spec fn measured_by(entry: Entry) -> (Vessel, Int)? {
  :transfer(transfer) = entry.deed else return none
  (:down_to(reading), :vessel(vessel)) = (transfer.amount, transfer.from) else return none
  (vessel, reading)
}

// A measurement never makes wine or bottles any, and changes no mixture and no other vessel.
spec fn is_harmless_if_measured(step: Step, before: Cellar) -> Bool {
  (vessel, reading) = measured_by(step.entry) else return true
  reading <= before.held(vessel)
    and step.after.pressed == before.pressed
    and step.after.bottled == before.bottled
    and step.after.lost == before.lost + before.held(vessel) - reading
    and (every other: Vessel {
      other == vessel or identical(step.after.wines.get(other), before.wines.get(other))
    })
    and if step.after.wines.get(vessel) is some(left) {
      before.wines.get(vessel) is some(held) and identical(left.mixture, held.mixture)
    }
}

// Whether any vessel that a line draws on holds wine.
spec fn finds_wine(line: Line, cellar: Cellar) -> Bool {
  any entry in line.entries {
    entry.deed is :transfer(transfer)
      and transfer.from is :vessel(vessel)
      and cellar.held(vessel) > 0
  }
}

// Whether the steps are those of just these lines, in order.
spec fn has_lines(steps: [Step], lines: [Line]) -> Bool {
  line = lines.last() else return steps.is_empty()
  any start in 0..=steps.size {
    has_lines(steps[..start], lines[..lines.size - 1])
      and has_entries(steps, start, line.entries, finds_wine(line, cellar_after(steps[..start])))
  }
}

// Whether the steps from `start` on have just these entries of a line, in order, less any loss,
// measurement or topping up that came to nothing. Such a loss is on a line that found wine, so a
// slip of the pen can't hide one. With a step or without, each measurement leaves just what it
// read.
spec fn has_entries(steps: [Step], start: Int, entries: [Entry], line_found_wine: Bool) -> Bool {
  entry = entries.last() else return steps.size == start
  if measured_by(entry) is some((vessel, reading)) and cellar_after(steps).held(vessel) != reading {
    return false
  }

  earlier = entries[..entries.size - 1]
  if steps.last() is some(step)
      and step.entry == entry
      and has_entries(steps[..steps.size - 1], start, earlier, line_found_wine) {
    return true
  }

  entry.deed is :transfer(transfer)
    and (transfer.amount is :enough_to_fill | :down_to(_)
      or (transfer.to is :lost(_) and line_found_wine))
    and is_volume_of(transfer, cellar_after(steps), 0)
    and has_entries(steps, start, earlier, line_found_wine)
}

pub fn replay(text: Str) -> List<Step> {
  claim if succeeds {
    every i, step in result { follows(step, cellar_after(result[..i])) }
  }

  claim if succeeds { not result.is_empty() and has_lines(result, book.read(text)) }
  claim if succeeds {
    every i, step in result { is_harmless_if_measured(step, cellar_after(result[..i])) }
  }

  lines = book.read(text)
  refuse.if_too_long(lines)

  var history = History {}
  for at, line in lines {
    invariant has_lines(history.steps, lines[..at])

    history.add_line(line)
  }

  refuse.if_nothing_happened(history.steps)
  take history.steps
}

// The steps so far. `bits` is the size of all the mixtures that they've made.
type History { steps: List<Step> = [], cellar: Cellar = Cellar(), bits: Int = 0 }
  claim identical(@cellar, cellar_after(@steps))
  claim every i, step in @steps { follows(step, cellar_after(@steps[..i])) }

fn History.add_line(edit self, line: Line) {
  spec start = old @steps.size
  claim if succeeds {
    start <= @steps.size
      and identical(@steps[..start], old @steps)
      and has_entries(@steps, start, line.entries, finds_wine(line, old @cellar))
  }

  found_wine = line.sources().any(it => @cellar.held(it) > 0)
  for at, entry in line.entries {
    invariant start <= @steps.size and identical(@steps[..start], old @steps)
    invariant has_entries(@steps, start, line.entries[..at], found_wine)

    match entry.deed {
      :write_off(_, _) => @steps.push(Step { entry, flow: none, after: @cellar })
      :transfer(transfer) => {
        refuse.if_reading_is_too_high(entry, transfer, @cellar)
        volume = volume_of(transfer, @cellar)
        if volume == 0 {
          refuse.if_idle_by_mistake(entry, transfer, line, found_wine)
        } else {
          @move_wine(entry, transfer, volume)
          refuse.if_too_tangled(entry, @bits)
        }
      }
    }
  }
}

fn History.move_wine(edit self, entry: Entry, transfer: Transfer, volume: Int) {
  proved require entry.deed == :transfer(transfer) and is_volume_of(transfer, @cellar, volume)

  (from, to) = (transfer.from, transfer.to)
  wine = @cellar.transfer(from, to, volume) catch refusal {
    fail Problem { line: entry.line, reason: refuse.explain(refusal) }
  }

  @steps.push(Step { entry, flow: Flow { from, to, wine }, after: @cellar })
  @bits += bits_made_by(transfer, @cellar)
}

// Whether `volume` is the most whole milliliters, or whole bottles, that an entry's amount allows.
spec fn is_volume_of(transfer: Transfer, before: Cellar, volume: Int) -> Bool {
  unit = if transfer.to is :bottles(_) { 750 } else { 1 }
  ten_thousandths = match (transfer.amount, transfer.from, transfer.to) {
    (:milliliters(milliliters), _, _) => milliliters * 10_000
    (:hundredths_of_percent(share), :vessel(from), _) => before.held(from) * share
    (:all, :vessel(from), _) => before.held(from) * 10_000
    (:enough_to_fill, _, :vessel(to)) => before.room(to) * 10_000
    (:down_to(reading), :vessel(from), _) => (before.held(from) - reading) * 10_000
    else => 0
  }

  volume % unit == 0 and volume * 10_000 <= ten_thousandths < (volume + unit) * 10_000
}

// Returns how many milliliters an entry moves. Only whole bottles are filled.
fn volume_of(transfer: Transfer, cellar: Cellar) -> Int {
  claim is_volume_of(transfer, cellar, result)

  held = if transfer.from is :vessel(vessel) { cellar.held(vessel) } else { 0 }
  volume = match transfer.amount {
    :milliliters(milliliters) => milliliters
    :hundredths_of_percent(share) => held * share / 10_000
    :all => held
    :enough_to_fill => if transfer.to is :vessel(vessel) { cellar.room(vessel) } else { 0 }
    :down_to(reading) => held - reading
  }

  if transfer.to is :bottles(_) { volume / bottle_size * bottle_size } else { volume }
}

// Even a harvest with a short fraction takes about as long as another thousand bits would.
fn bits_made_by(transfer: Transfer, after: Cellar) -> Int {
  :vessel(vessel) = transfer.to else return 0
  mixture = after.wines[vessel].mixture
  mixture.parts.size * (mixture.whole.bit_length() + 1000)
}

// The years that have a pressing or a write-off.
pub fn harvest_years(steps: [Step]) -> List<Int> {
  claim every year: Int {
    result.has(year) == any step in steps {
      (step.flow is some(flow) and flow.from is :press(pressed, _) and pressed.year == year)
        or (step.entry.deed is :write_off(failed, _) and failed.year == year)
    }
  }

  claim every later in 0..result.size { not result[..later].has(result[later]) }

  var years = List<Int>()
  for step in steps {
    if step.flow?.from is some(:press(harvest, _)) and not years.has(harvest.year) {
      years.push(harvest.year)
    }

    if step.entry.deed is :write_off(harvest, _) and not years.has(harvest.year) {
      years.push(harvest.year)
    }
  }

  years
}

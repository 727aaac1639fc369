// Why a book that can be read may still not replay. Each function has one rule, and fails with the
// line that breaks it. The cellar itself refuses to move wine that isn't there or doesn't fit.
import ./book { Entry, Line, Problem, Transfer }
import ./cellar { Cellar, Refusal }
import ./figures
import ./history { Step }

// Without these limits, a book could freeze the page. Exact fractions grow with every blend, so the
// second limit is on the bits in all the mixtures that a book makes.
const most_entries = 1000
const most_bits = 50_000_000

pub fn if_too_long(lines: [Line]) {
  if lines.flat_map(it => it.entries).get(most_entries) is some(extra) {
    fail Problem { line: extra.line, reason: "A book can have at most {most_entries} entries." }
  }
}

pub fn if_too_tangled(entry: Entry, bits_so_far: Int) {
  if bits_so_far > most_bits {
    reason = "By here, the blends are too tangled to follow exactly."
    fail Problem { line: entry.line, reason }
  }
}

// Wine that's found beyond the book's figure was never pressed, and would upset the balance.
pub fn if_reading_is_too_high(entry: Entry, transfer: Transfer, cellar: Cellar) {
  (:down_to(reading), :vessel(vessel)) = (transfer.amount, transfer.from) else return
  if reading > cellar.held(vessel) {
    reason = explain(:too_little(vessel, cellar.held(vessel)))
    fail Problem { line: entry.line, reason: "{reason} A reading can't be more than that." }
  }
}

// This is for an entry that comes to nothing. `line_found_wine` is whether any vessel that its line
// draws on held wine as that began.
pub fn if_idle_by_mistake(entry: Entry, transfer: Transfer, line: Line, line_found_wine: Bool) {
  reason: Text = match (transfer.amount, transfer.to) {
    // A full barrel needs no topping up, and a reading may agree with the book.
    (:enough_to_fill | :down_to(_), _) => return
    // A loss passes over an empty vessel in its list, and `bottle all` may leave no dregs.
    (_, :lost(_)) if line_found_wine => return
    (_, :lost(_)) =>
      "There's no wine to lose in {line.sources().map(it => it.label).join(" or ")} by then."
    else => "There's too little wine there to do this."
  }

  fail Problem { line: entry.line, reason }
}

pub fn if_nothing_happened(steps: [Step]) {
  if steps.is_empty() {
    fail Problem { line: 1, reason: "A book needs at least one pressing or write-off." }
  }
}

pub fn explain(refusal: Refusal) -> Text {
  match refusal {
    :too_little(vessel, held) => "{vessel.label} only holds {figures.exact_liters(held)} by then."
    :too_full(vessel, room) => "{vessel.label} only has room for {figures.exact_liters(room)}."
  }
}

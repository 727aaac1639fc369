// The blending bench: the label that's planned, and the trial on the vessel that's chosen.
import ./estate { Grape, Origin, Plot }
import ./house_rules
import ./replay
import ./selection
import ./trial { Trial }

pub var is_open = false

pub fn open() { @is_open = true }

pub fn close() { @is_open = false }

var ticked = List<Origin>()

// A ticked year stays on offer even if the book no longer has it, or it couldn't be unticked.
live years = replay.harvest_years.map(it => Origin.year(it))
  + @ticked.filter(it => it is :year(year) and not replay.harvest_years.has(year))

pub table Kind | label: Str {
  plot         | "Plot"
  grape        | "Grape"
  year         | "Harvest year"
}

pub fn choices(kind: Kind) -> List<Origin> {
  match kind {
    :plot => Plot.all.map(it => Origin.plot(it))
    :grape => Grape.all.map(it => Origin.grape(it))
    :year => @years
  }
}

pub live named = Kind.all.flat_map(it => choices(it)).filter(it => @ticked.has(it))

pub fn tick(origin: Origin, is_ticked: Bool) {
  @ticked.retain(it => it != origin)
  if is_ticked { @ticked.push(origin) }
}

live untouched: Trial? = if @is_open and selection.chosen is :vessel(vessel) {
  Trial(replay.now.after, vessel)
} else {
  none
}

pub live trial = @untouched

// The verdicts on the wine that's really in the vessel, for the charts outside the bench.
pub live real_checks = @untouched?.checks(@named, house_rules.thresholds) else []

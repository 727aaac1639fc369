// The blending bench: the label that's planned, and the trial on the vessel that's chosen.
import ./book
import ./estate { Origin, Vessel, grape_origins, plot_origins }
import ./house_rules
import ./open_book
import ./refuse
import ./replay
import ./selection
import ./trial { Trial }

pub var is_open = false

pub fn open() { @is_open = true }

pub fn close() { @is_open = false }

var ticked = List<Origin>()

// A ticked year stays on offer even if the book no longer has it, or it couldn't be unticked.
live years = replay.harvest_years.map(it => Origin.year(it))
  + @ticked.filter(it => it is :year(year) and not replay.harvest_years.has(year))

pub table Kind | label: Str {
  plot         | "Plot"
  grape        | "Grape"
  year         | "Harvest year"
}

pub fn choices(kind: Kind) -> List<Origin> {
  match kind {
    :plot => plot_origins
    :grape => grape_origins
    :year => @years
  }
}

pub live named = Kind.all.flat_map(it => choices(it)).filter(it => @ticked.has(it))

pub fn tick(origin: Origin, is_ticked: Bool) {
  @ticked.retain(it => it != origin)
  if is_ticked { @ticked.push(origin) }
}

live untouched: Trial? = if @is_open and selection.chosen is :vessel(vessel) {
  Trial(replay.now.after, vessel)
} else {
  none
}

var tried: Trial? = none

pub live trial = @untouched.map(it => @tried else it)

// The verdicts on the wine that's really in the vessel, for the charts outside the bench.
pub live real_verdicts = @untouched?.verdicts(@named, house_rules.thresholds) else []

// Why the latest pour was refused.
pub var refusal: Text? = none

task drop_pours {
  restart on replay.position, open_book.text, selection.chosen

  (@tried, @refusal) = (none, none)
}

// Returns false if the pour is refused.
pub fn pour(from: Vessel, volume: Int) -> Bool {
  var next = @trial else return false
  next.pour(from, volume) catch why {
    @refusal = refuse.explain(why)
    return false
  }

  (@tried, @refusal) = (next, none)
  true
}

pub fn pour_typed(from: Vessel, typed: Str) -> Bool {
  if book.read_liters(typed.trim().strip_suffix("L") else typed) is some(volume) {
    return pour(from, volume)
  }

  @refusal = "Write more than 0 liters, with no commas and up to three decimals, as in 1060.125."
  false
}

pub fn take_back() {
  if edit @tried is some(trial) { trial.take_back() }
  @refusal = none
}

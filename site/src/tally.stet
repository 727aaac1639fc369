// Liters of wine by harvest, as floats, for the charts and the figures beside them.
import ./cellar { Wine }
import ./estate { Harvest, Origin, Plot, liter, origins_of }

pub type Tally { pub readonly by_harvest: Map<Harvest, F64> = Map() }

pub fn Tally.new() -> Tally { Tally {} }

pub fn Tally.of(wine: Wine) -> Tally {
  var tally = Tally()
  tally.add(wine)
  tally
}

// With `only`, this counts just the part of the wine that comes from there.
pub fn Tally.add(edit self, wine: Wine, only: Origin? = none) {
  for harvest, share in wine.mixture.shares {
    if is_within(harvest, only) {
      @by_harvest.get_or_insert(harvest, 0.0) += share * liters_in(wine)
    }
  }
}

pub fn Tally.total(self) -> F64 { @liters_from(none) }

pub fn Tally.liters_from(self, origin: Origin?) -> F64 {
  var sum = 0.0
  for harvest, liters in @by_harvest {
    if is_within(harvest, origin) { sum += liters }
  }

  sum
}

// Returns a number from 0 to 1. It's 0 if there's no wine at all, and only 1 if there's no other
// wine, even a trace that's too faint to change a sum of floats.
pub fn Tally.share(self, origin: Origin) -> F64 {
  total = @total()
  if total == 0.0 { return 0.0 }
  if @by_harvest.all((harvest, _) => origin.covers(harvest)) { return 1.0 }
  min(@liters_from(origin) / total, 1.0 - 1e-15)
}

// No origin stands for the whole estate.
pub fn is_within(harvest: Harvest, origin: Origin?) -> Bool {
  claim result == if origin is some(named) { origins_of(harvest).has(named) } else { true }

  origin?.covers(harvest) else true
}

pub fn liters_in(wine: Wine) -> F64 { F64(wine.volume) / F64(liter) }

// A band of one plot's wine in a picture. `start` and `size` are shares of all the wine there.
pub data Layer { plot: Plot, is_lit: Bool, start: F64, size: F64 }

// Stacks the wine by plot. Each plot has a lit layer for what comes from `lit`, and a dim one for
// the rest. Empty layers are kept, so that a picture can grow them smoothly.
pub fn Tally.layers(self, lit: Origin?) -> List<Layer> {
  total = @total()
  var sizes = Map<(Plot, Bool), F64>()
  for harvest, liters in @by_harvest {
    sizes.get_or_insert((harvest.plot, is_within(harvest, lit)), 0.0) += liters / total
  }

  var layers = List<Layer>(), start = 0.0
  for plot in Plot.all {
    for is_lit in [true, false] {
      size = sizes.get((plot, is_lit)) else 0.0
      layers.push(Layer { plot, is_lit, start, size })
      start += size
    }
  }

  layers
}

pub fn Tally.by_plot(self) -> List<F64> { Plot.all.map(plot => @liters_from(:plot(plot))) }

// Takes liters in the order of `Plot.all`, and returns the plot that has the most.
pub fn main_plot(by_plot: [F64]) -> Plot {
  var main = 0
  for index, liters in by_plot {
    if liters > by_plot[main] { main = index }
  }

  Plot.all[main]
}

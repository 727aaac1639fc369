// The cellar at one moment, and the one operation that changes it.
import ./estate { Harvest, Origin, Vessel }
import ./mixture { Mixture, blend, is_blend }

pub type Euros = Decimal(2)

// The volume is in milliliters. The mixture is shared, since drawing wine never changes it.
pub data Wine { volume: Int, mixture: Frozen<Mixture> } where volume > 0

// `price` is what the family keeps from each bottle, and `named` is what the label says is in it.
// `year_in_name` is the first year that the name itself has.
pub data Label { name: Text, price: Euros, named: List<Origin>, year_in_name: Int? = none }

pub table Loss | label: Str {
  evaporation  | "Evaporation"
  lees         | "Lees"
  spillage     | "Spillage"
}

pub type Source = press(harvest: Harvest, cost: Euros) | vessel(Vessel)
pub type Destination = vessel(Vessel) | bottles(Label) | lost(Loss)

pub type Refusal = too_little(vessel: Vessel, held: Int) | too_full(vessel: Vessel, room: Int)

pub type Cellar {
  pub readonly wines: Map<Vessel, Wine> = Map(),
  pub readonly pressed: Int = 0,
  pub readonly bottled: Int = 0,
  pub readonly lost: Int = 0,
}
  // Liters pressed always equal liters bottled, lost and still in the cellar.
  claim @pressed == @bottled + @lost + @wines.values().sum(wine => wine.volume)
  claim @bottled >= 0 and @lost >= 0
  claim every vessel, wine in @wines { wine.volume <= vessel.capacity() }

pub fn Cellar.new() -> Cellar {
  claim result.wines.is_empty() and result.pressed == 0

  Cellar {}
}

pub fn Cellar.held(self, vessel: Vessel) -> Int {
  claim if @wines.get(vessel) is some(wine) { result == wine.volume } else { result == 0 }

  @wines.get(vessel)?.volume else 0
}

pub fn Cellar.room(self, vessel: Vessel) -> Int {
  claim result >= 0 and @held(vessel) + result == vessel.liters * 1000

  vessel.capacity() - @held(vessel)
}

pub fn Cellar.in_vessels(self) -> Int {
  claim @pressed == @bottled + @lost + result

  @wines.values().sum(wine => wine.volume)
}

// Whether taking `wine` from one place to another turns the cellar `before` into `after`.
pub spec fn is_transfer(
  before: Cellar,
  from: Source,
  to: Destination,
  wine: Wine,
  after: Cellar,
) -> Bool {
  is_taken(before, from, wine, after)
    and is_delivered(before, to, wine, after)
    // Each total grows only by what it's meant to count, and no other vessel changes.
    and after.pressed == before.pressed + (if from is :press(_, _) { wine.volume } else { 0 })
    and after.bottled == before.bottled + (if to is :bottles(_) { wine.volume } else { 0 })
    and after.lost == before.lost + (if to is :lost(_) { wine.volume } else { 0 })
    and every vessel: Vessel {
      from == :vessel(vessel)
        or to == :vessel(vessel)
        or identical(after.wines.get(vessel), before.wines.get(vessel))
    }
}

// Wine drawn from a vessel has that vessel's mixture at that moment, and so does what's left.
spec fn is_taken(before: Cellar, from: Source, wine: Wine, after: Cellar) -> Bool {
  match from {
    :press(harvest, _) => mixture.part_of(wine.mixture.parts, harvest) == wine.mixture.whole.value()
    :vessel(vessel) => before.wines.get(vessel) is some(held)
      and identical(wine.mixture, held.mixture)
      and after.held(vessel) == held.volume - wine.volume
      and if after.wines.get(vessel) is some(left) { identical(left.mixture, held.mixture) }
  }
}

// The vessel that receives it gains just that wine, harvest by harvest.
spec fn is_delivered(before: Cellar, to: Destination, wine: Wine, after: Cellar) -> Bool {
  :vessel(vessel) = to else return true
  mixed = after.wines.get(vessel) else return false
  held = before.wines.get(vessel) else return identical(mixed, wine)
  mixed.volume == held.volume + wine.volume
    and is_blend(
      mixed.mixture.value, held.mixture.value, held.volume, wine.mixture.value, wine.volume,
    )
}

// Takes wine from one place to another, and returns the wine that was taken.
pub fn Cellar.transfer(edit self, from: Source, to: Destination, volume: Int) -> Wine {
  require volume > 0
  require not (from is :vessel(a) and to is :vessel(b) and a == b)

  // It's refused just when it's impossible, and then nothing changes.
  spec is_there = if from is :vessel(vessel) { volume <= old @held(vessel) } else { true }
  spec fits = if to is :vessel(vessel) { volume <= old @room(vessel) } else { true }
  claim succeeds == (is_there and fits)
  claim if fails { identical(self, old self) }

  claim if succeeds {
    result.volume == volume and is_transfer(old self, from, to, result, self)
  }

  if from is :vessel(vessel) and volume > @held(vessel) {
    fail Refusal.too_little(vessel, @held(vessel))
  }

  if to is :vessel(vessel) and volume > @room(vessel) {
    fail Refusal.too_full(vessel, @room(vessel))
  }

  wine = match from {
    :vessel(vessel) => draw(edit @wines, vessel, volume)
    :press(harvest, _) => {
      @pressed += volume
      Wine { volume, mixture: Frozen.of(Mixture.of(harvest)) }
    }
  }

  match to {
    :vessel(vessel) => pour(edit @wines, vessel, wine)
    :bottles(_) => @bottled += volume
    :lost(_) => @lost += volume
  }

  wine
}

fn draw(edit wines: Map<Vessel, Wine>, vessel: Vessel, volume: Int) -> Wine {
  held = wines.swap_remove(vessel) else panic("the vessel was seen to hold wine")
  if volume < held.volume {
    wines[vessel] = Wine { ..held, volume: held.volume - volume }
  }

  Wine { ..held, volume }
}

fn pour(edit wines: Map<Vessel, Wine>, vessel: Vessel, wine: Wine) {
  wines[vessel] = if wines.get(vessel) is some(held) {
    mixed = blend(held.mixture.value, held.volume, wine.mixture.value, wine.volume)
    Wine { volume: held.volume + wine.volume, mixture: Frozen.of(mixed) }
  } else {
    wine
  }
}

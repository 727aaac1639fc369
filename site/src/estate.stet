// The Verdier family's estate: what grows where, and what the cellar has to keep it in.

pub table Grape | label: Str  | color: Literal {
  syrah         | "Syrah"     | "#6d3f9c"
  grenache      | "Grenache"  | "#c2373f"
  mourvedre     | "Mourvèdre" | "#31619c"
  cinsault      | "Cinsault"  | "#f09bb0"
  viognier      | "Viognier"  | "#e6b735"
  roussanne     | "Roussanne" | "#8fab55"
}

// Plots of the same grape have related colors.
pub table Plot  | label: Str      | grape: Grape | hectares: F64 | color: Literal {
  chapel_hill   | "Chapel Hill"   | :syrah       | 0.5           | "#6d3f9c"
  stone_terrace | "Stone Terrace" | :syrah       | 0.4           | "#ae8fd6"
  old_vines     | "Old Vines"     | :grenache    | 0.6           | "#a8243b"
  long_field    | "Long Field"    | :grenache    | 1.0           | "#e0693f"
  windmill      | "Windmill"      | :mourvedre   | 0.4           | "#31619c"
  river_flat    | "River Flat"    | :cinsault    | 0.7           | "#f09bb0"
  north_slope   | "North Slope"   | :viognier    | 0.5           | "#e6b735"
  almond_grove  | "Almond Grove"  | :roussanne   | 0.3           | "#8fab55"
}

pub table Vessel | label: Str | liters: Int {
  tank_1         | "Tank 1"   | 8000
  tank_2         | "Tank 2"   | 4500
  tank_3         | "Tank 3"   | 2500
  tank_4         | "Tank 4"   | 2000
  tank_5         | "Tank 5"   | 2000
  tank_6         | "Tank 6"   | 1500
  tank_7         | "Tank 7"   | 1500
  barrel_1       | "Barrel 1" | 600
  barrel_2       | "Barrel 2" | 600
  barrel_3       | "Barrel 3" | 600
  barrel_4       | "Barrel 4" | 600
  old_cask       | "Old Cask" | 1500
  keg            | "Keg"      | 300
}

// Every volume in the rules is a whole number of milliliters.
pub const liter = 1000
pub const bottle_size = 750

pub fn Vessel.capacity(self) -> Int { @liters * liter }

// One plot's grapes of one year. All wine is a mixture of harvests.
pub data Harvest { plot: Plot, year: Int }

// Something that a label can name, or that someone can ask about.
pub type Origin = plot(Plot) | grape(Grape) | year(Int)

pub const plot_origins: List<Origin> = Plot.all.map(it => Origin.plot(it))
pub const grape_origins: List<Origin> = Grape.all.map(it => Origin.grape(it))

// A harvest counts toward its own plot, that plot's grape and its own year, and nothing else.
pub spec fn origins_of(harvest: Harvest) -> [Origin] {
  [:plot(harvest.plot), :grape(harvest.plot.grape), :year(harvest.year)]
}

pub fn Origin.covers(self, harvest: Harvest) -> Bool {
  claim result == origins_of(harvest).has(self)

  match self {
    :plot(plot) => harvest.plot == plot
    :grape(grape) => harvest.plot.grape == grape
    :year(year) => harvest.year == year
  }
}

pub fn Origin.label(self) -> Text {
  match self {
    :plot(plot) => plot.label
    :grape(grape) => grape.label
    :year(year) => "{year}"
  }
}

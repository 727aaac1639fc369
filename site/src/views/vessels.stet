// The tanks and barrels as they are at this point in the book, with a hose for the latest entry.
import ../cellar { Destination, Source }
import ../estate { Vessel }
import ../figures
import ../focus { Focus }
import ../replay
import ../selection
import ../tally { Tally, main_plot }
import ./hotspot { Hotspot }
import ./layers { Layers }

// `x` is a vessel's middle, and `y` is its bottom.
data Place { x: F64, y: F64, width: F64, height: F64, is_wooden: Bool }

fn tank(x: F64, width: F64, height: F64) -> Place {
  Place { x, y: 172.0, width, height, is_wooden: false }
}

fn barrel(x: F64, width: F64, height: F64) -> Place {
  Place { x, y: 294.0, width, height, is_wooden: true }
}

fn place_of(vessel: Vessel) -> Place {
  match vessel {
    :tank_1 => tank(54.0, 84.0, 140.0)
    :tank_2 => tank(135.0, 58.0, 114.0)
    :tank_3 => tank(196.0, 44.0, 84.0)
    :tank_4 => tank(249.0, 40.0, 74.0)
    :tank_5 => tank(301.0, 40.0, 74.0)
    :tank_6 => tank(353.0, 38.0, 58.0)
    :tank_7 => tank(405.0, 38.0, 58.0)
    :barrel_1 => barrel(44.0, 50.0, 52.0)
    :barrel_2 => barrel(106.0, 50.0, 52.0)
    :barrel_3 => barrel(168.0, 50.0, 52.0)
    :barrel_4 => barrel(230.0, 50.0, 52.0)
    :old_cask => barrel(316.0, 78.0, 72.0)
    :keg => barrel(398.0, 38.0, 40.0)
  }
}

pub view Vessels() {
  live subject = if selection.lit is some(origin) {
    "Juice of {origin.label()}"
  } else {
    "Each vessel's mixture"
  }

  <section class="sheet" aria-labelledby="cellar-title">
    <header>
      <h2 id="cellar-title">"The cellar"</h2>
      <p>"{@subject} on {figures.date(replay.now.entry.date)}"</p>
    </header>
    <svg id="cellar" viewBox="0 0 440 330" role="group" aria-label="Tanks and barrels">
      <rect class="wall" width="440" height="330"/>
      <path class="vault" d="M0 110Q0 8 110 8t110 102Q220 8 330 8t110 102V330H0z"/>
      <path class="floor" d="M0 172h440v36H0zM0 294h440v36H0z"/>
      if replay.now.flow is some(flow) {
        <path
          class="hose"
          class.flowing={replay.is_playing}
          d={hose(flow.from, flow.to).map(path_of).join("")}
          stroke={main_plot(Tally.of(flow.wine).by_plot()).color}
        />
      }
      for vessel in Vessel.all { <Container vessel={vessel}/> }
    </svg>
  </section>
}

view Container(vessel: Vessel) {
  live place = place_of(vessel)
  live contents = Focus.vessel(vessel).contents(replay.steps, replay.position)
  live fullness = @contents.total() / F64(vessel.liters)
  live liters = @contents.liters_from(selection.lit)
  live caption = if @contents.total() == 0.0 {
    "empty"
  } else if @liters == 0.0 {
    "–"
  } else {
    figures.liters(@liters)
  }

  <Hotspot
    target={:vessel(vessel)}
    class="vessel"
    aria-label={vessel.label}
    aria-description={@caption}
    transform="translate({@place.x} {@place.y})"
  >
    <clipPath id="shape-{Int(vessel)}"><path d={outline(@place)}/></clipPath>
    <path class="inside" d={outline(@place)}/>
    <g clip-path="url(#shape-{Int(vessel)})">
      <Layers contents={@contents} width={@place.width} height={@place.height * @fullness}/>
      <path class="fittings" class.wooden={@place.is_wooden} d={fittings(@place)}/>
    </g>
    <path class="shell" class.wooden={@place.is_wooden} d={outline(@place)}/>
    <text class="name" y="15">{vessel.label}</text>
    <text class="amount" y="29">{@caption}</text>
  </Hotspot>
}

// A barrel bulges at its sides, and a tank has a hatch on top.
fn outline(place: Place) -> Text {
  (half, height) = (place.width / 2.0, place.height)
  if place.is_wooden {
    (end, bulge) = (half * 0.75, half * 1.25)
    "M{-end} 0Q{-bulge} {-height / 2.0} {-end} {-height}H{end}Q{bulge} {-height / 2.0} {end} 0Z"
  } else {
    "M{-half} 0V{-height}L-7 {-height - 6.0}v-4h14v4L{half} {-height}V0Z"
  }
}

// A barrel has hoops, and a tank has a gleam of steel.
fn fittings(place: Place) -> Text {
  (half, height) = (place.width / 2.0, place.height)
  if place.is_wooden {
    "M{-half} {-height * 0.2}H{half}M{-half} {-height * 0.8}H{half}"
  } else {
    "M{7.0 - half} -7V{7.0 - height}"
  }
}

type Point = (F64, F64)

// A start, and then two control points and an end for each cubic curve.
type Route = List<Point>

// The tanks' names and volumes are written on their floor, which ends here.
const below_tanks = 208.0

// Grapes come in from the vineyard on the left, and bottles go down to the rack.
const vineyard: Point = (-4.0, 22.0)
const hatch: Point = (267.0, 240.0)

fn hose(from: Source, to: Destination) -> List<Route> {
  (x, y) = if from is :vessel(vessel) { mouth(vessel) } else { vineyard }
  match to {
    :vessel(vessel) => [between((x, y), mouth(vessel))]
    :lost(:evaporation) => [wisp(x - 6.0, y), wisp(x + 6.0, y)]
    :lost(_) => [[(x, y), (x + 17.0, y - 16.0), (x + 27.0, y - 11.0), (x + 30.0, y + 14.0)]]
    :bottles(_) => [between((x, y), hatch) + straight_to((hatch.0, 334.0))]
  }
}

fn between(start: Point, end: Point) -> Route {
  if is_upstairs(start) == is_upstairs(end) {
    top = max(min(start.1, end.1) - 36.0, ceiling(start))
    return [start, (start.0, top), (end.0, top), end]
  }

  if is_upstairs(start) { downstairs(start, end) } else { downstairs(end, start).reversed() }
}

// The hose crosses the tanks' floor in the gap beside a tank, where nothing is written.
fn downstairs(start: Point, end: Point) -> Route {
  (x, y) = start
  gaps = if end.0 < x { gaps_between_tanks.reversed() } else { gaps_between_tanks }
  gap = gaps.first_where(it => (it < x) == (end.0 < x)) else panic("a tank has a gap on each side")
  over: Route = [start, (x, y - 20.0), (gap, y - 20.0), (gap, y + 12.0)]
  over + straight_to((gap, below_tanks)) + [(gap, below_tanks + 16.0), (end.0, below_tanks), end]
}

const gaps_between_tanks: List<F64> = [6.0, 101.0, 167.0, 222.5, 275.0, 327.0, 379.0, 431.0]

fn wisp(x: F64, y: F64) -> Route {
  rise = min(20.0, y - ceiling((x, y)))
  [(x, y), (x - 9.0, y - rise / 3.0), (x + 9.0, y - rise / 1.5), (x, y - rise)]
}

fn straight_to(end: Point) -> Route { [end, end, end] }

fn is_upstairs(point: Point) -> Bool { point.1 < below_tanks }

fn ceiling(point: Point) -> F64 {
  if is_upstairs(point) { 2.0 } else { below_tanks }
}

fn path_of(route: Route) -> Text {
  points = route.map(((x, y)) => "{x.round_to(1)} {y.round_to(1)}")
  "M{points[0]}C{points[1..].join(" ")}"
}

fn mouth(vessel: Vessel) -> Point {
  place = place_of(vessel)
  (place.x, place.y - place.height - if place.is_wooden { 2.0 } else { 11.0 })
}

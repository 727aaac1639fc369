// A map of the plots. Each is marked with its profit, or with its share of what's in focus.
import ../estate { Plot }
import ../figures
import ../replay
import ../selection
import ./hotspot { Hotspot }

type Point = (F64, F64)

// The corners go clockwise from the top left.
table corners_of(plot: Plot) -> [Point; 4] {
  :north_slope   => [(16.0, 26.0), (140.0, 14.0), (136.0, 88.0), (12.0, 98.0)]
  :chapel_hill   => [(152.0, 14.0), (274.0, 20.0), (268.0, 94.0), (148.0, 88.0)]
  :stone_terrace => [(286.0, 28.0), (392.0, 42.0), (386.0, 106.0), (280.0, 96.0)]
  :old_vines     => [(12.0, 110.0), (134.0, 100.0), (138.0, 190.0), (16.0, 198.0)]
  :almond_grove  => [(218.0, 112.0), (316.0, 118.0), (312.0, 180.0), (216.0, 176.0)]
  :windmill      => [(328.0, 118.0), (428.0, 124.0), (424.0, 192.0), (324.0, 186.0)]
  :long_field    => [(16.0, 222.0), (226.0, 208.0), (228.0, 300.0), (24.0, 316.0)]
  :river_flat    => [(238.0, 208.0), (422.0, 216.0), (404.0, 270.0), (240.0, 294.0)]
}

pub view Vineyard() {
  live shows_shares = selection.chosen is :wine(_) | :vessel(_) | :origin(:year(_))

  <section class="sheet" aria-labelledby="vineyard-title">
    <header>
      <h2 id="vineyard-title">"The vineyard"</h2>
      <p>
        if @shows_shares {
          "Each plot's share of what you chose"
        } else {
          "Each plot's profit so far"
        }
      </p>
    </header>
    <svg id="map" viewBox="0 0 440 330" role="group" aria-label="Map of the plots">
      <Scenery/>
      for plot in Plot.all { <Field plot={plot} shows_share={@shows_shares}/> }
    </svg>
  </section>
}

view Field(plot: Plot, shows_share: Bool) {
  live corners = corners_of(plot)
  live center =
    between(between(@corners[0], @corners[2], 0.5), between(@corners[1], @corners[3], 0.5), 0.5)
  live share = selection.contents.share(:plot(plot))
  live profit = replay.plot_accounts[plot].profit()
  live figure = if shows_share {
    figures.share_of(:plot(plot), @share, selection.verdicts)
  } else {
    figures.profit(@profit)
  }

  live is_harvested = replay.now.flow?.from is some(:press(harvest, _)) and harvest.plot == plot

  <Hotspot
    target={:origin(:plot(plot))}
    class="field"
    aria-label={plot.label}
    aria-description={@figure}
  >
    <g class="ground" class.faded={@share == 0.0} class.harvested={@is_harvested}>
      <path class="soil" d="M{@corners.map(write).join("L")}Z" fill={plot.color}/>
      <path class="vines" d={vine_rows(@corners)} stroke={plot.color}/>
    </g>
    <g transform="translate({@center.0} {@center.1})">
      <rect class="sign" x="-43" y="-18" width="86" height="36" rx="6"/>
      <text class="name" y="-3">{plot.label}</text>
      <text
        class="figure"
        class.gain={not shows_share and @profit > 0}
        class.loss={not shows_share and @profit < 0}
        y="12"
      >
        {@figure}
      </text>
    </g>
  </Hotspot>
}

fn between(a: Point, b: Point, along: F64) -> Point {
  (a.0 + (b.0 - a.0) * along, a.1 + (b.1 - a.1) * along)
}

fn write(point: Point) -> Text { "{point.0.to_fixed(1)} {point.1.to_fixed(1)}" }

// A line for each row of vines, which the style sheet breaks into dots.
fn vine_rows(corners: [Point]) -> Text {
  rows = figures.whole((corners[3].1 - corners[0].1) / 10.0)
  var path = ""
  for row in 0..rows {
    along = (F64(row) + 0.7) / (F64(rows) + 0.4)
    (left, right) = (between(corners[0], corners[3], along), between(corners[1], corners[2], along))
    path += "M{write(between(left, right, 0.06))}L{write(between(left, right, 0.96))}"
  }

  path
}

view Scenery() {
  <g aria-hidden="true">
    <rect class="meadow" width="440" height="330"/>
    <path class="river" d="M215 345C280 300 350 322 400 290S440 262 460 255"/>
    <path class="lane" d="M-5 212L176 199 445 204M176 199V160"/>
    <g transform="translate(177 150)">
      <path class="wall" d="M-26 14V-8h30v-12h22V14z"/>
      <path class="roof" d="M-30-7l6-12h28v12zM0-19l15-13 15 13z"/>
      <path class="door" d="M-7 14V5a6 6 0 0 1 12 0v9zM12-13h6v7h-6zM-20-2h6v7h-6z"/>
    </g>
    <g transform="translate(416 84)">
      <path class="wall" d="M-8 26l3-26h10l3 26z"/>
      <path class="sails" d="M-13-13l26 26M13-13l-26 26"/>
    </g>
    for (x, y) in trees key x { <circle class="tree" cx={x} cy={y} r={5 + x % 3}/> }
  </g>
}

const trees = [
  (156, 108), (167, 104), (200, 106), (404, 18), (417, 27), (426, 14), (332, 14), (398, 318),
  (412, 311), (425, 320), (152, 180),
]

// The way that the wine in focus took through the vessels.
import ../estate { Plot }
import ../figures
import ../lanes { Layout }
import ../narration
import ../replay
import ../selection
import ../tally { main_plot }
import ../trail { Leg }

const bottle = "M-1.5-10h3v5q3 1 3 4v10h-9v-10q0-3 3-4z"
const drop = "M0-4q3 4 3 5.5a3 3 0 0 1-6 0q0-1.5 3-5.5z"

pub view Journey() {
  <section id="journey" class="sheet" aria-labelledby="journey-title">
    <header>
      <h2 id="journey-title">"The journey of {selection.title}"</h2>
      <p class="legend">
        <svg viewBox="-6 -10 12 20" aria-hidden="true"><circle class="pressing" r="4.5"/></svg>
        "Pressed"
        <svg viewBox="-6 -10 12 20" aria-hidden="true"><path class="loss" d={drop}/></svg>
        "Lost"
        <svg viewBox="-6 -11 12 22" aria-hidden="true"><path class="bottling" d={bottle}/></svg>
        "Bottled"
      </p>
    </header>
    if selection.legs.is_empty() {
      <p class="muted">"There's no wine to follow here."</p>
    } else {
      <div class="scroller"><Chart legs={selection.legs}/></div>
      <p class="hint">
        "A band is as thick as the liters in its vessel, and a line is a transfer. Click any entry to go to that day."
      </p>
    }
  </section>
}

view Chart(legs: [Leg]) {
  live layout = Layout.of(legs, replay.steps)
  live future = @layout.edge(legs.count(leg => leg.step <= replay.position))

  <svg
    class="chart"
    viewBox="0 0 {lanes.width} {@layout.height + 16.0}"
    role="img"
    aria-label="A chart of the entries that the cellar book lists below"
  >
    for lane in @layout.lanes {
      <text class="lane" y={lane.y + 4.0}>{lane.vessel.label}</text>
      <path class="guide" d="M{lanes.left} {lane.y}H{lanes.width}"/>
    }
    for tick in @layout.ticks(legs, replay.steps) {
      <path class="guide" d="M{@layout.edge(tick.column)} 0v{@layout.height + 14.0}"/>
      <text class="tick" x={@layout.edge(tick.column) + 4.0} y={@layout.height + 12.0}>
        {tick.label}
      </text>
    }
    for plot in Plot.all {
      <path class="stripes" d={@layout.stripes(plot)} fill={plot.color}/>
    }
    for column, leg in legs key leg.step { <Event layout={@layout} column={column} leg={leg}/> }
    <rect
      class="future"
      x={@future}
      width={max(lanes.width - @future, 0.0)}
      height={@layout.height}
    />
  </svg>
}

view Event(layout: Layout, column: Int, leg: Leg) {
  live step = replay.steps[leg.step]
  live x = layout.middle(column)
  live size = (layout.column_width() / 9.0).clamp(0.65, 1.3)
  live color = main_plot(leg.by_plot).color

  <g
    class="event"
    role="presentation"
    data-tip="{figures.date(@step.entry.date)}: {narration.describe(@step)}. {@step.entry.note}"
    on.click={replay.go_to(leg.step)}
  >
    <rect x={layout.edge(column)} width={layout.column_width()} height={layout.height}/>
    match (@step.moved().from, @step.moved().to) {
      (:vessel(from), :vessel(to)) => <path
        class="transfer"
        d={pipe(@x, layout.y_of(from), layout.y_of(to), layout.column_width() / 2.0)}
        stroke={@color}
        stroke-width={min(layout.thickness(leg.liters()), layout.column_width() * 0.3)}
      />
      (:press(_, _), :vessel(to)) => <circle
        class="pressing"
        cx={@x}
        cy={layout.y_of(to)}
        r={4.5 * @size}
      />
      (:vessel(from), to) => <path
        class={if to is :bottles(_) { "bottling" } else { "loss" }}
        d={if to is :bottles(_) { bottle } else { drop }}
        transform="translate({@x} {layout.y_of(from)}) scale({@size})"
      />
      else => {}
    }
  </g>
}

// An S from one lane to another, which bends as far as `reach` on each side of x.
fn pipe(x: F64, from: F64, to: F64, reach: F64) -> Text {
  "M{x - reach} {from}C{x + reach} {from} {x - reach} {to} {x + reach} {to}"
}

// The three charts of what's in focus. Every plot, grape and year always has its mark, so that a
// new focus reshapes the charts and doesn't replace them.
import ../estate { Grape, Origin, Plot, plot_origins }
import ../figures
import ../selection
import ../tally { Tally }

pub view Charts(contents: Tally, years: [Int]) {
  <div class="charts">
    <figure id="by-plot"><figcaption>"By plot"</figcaption><PlotBars contents={contents}/></figure>
    // A plot has only one grape, and its details need the room.
    if selection.chosen is not :origin(:plot(_)) {
      <figure id="by-grape">
        <figcaption>"By grape"</figcaption><GrapeRing contents={contents}/>
      </figure>
    }
    <figure id="by-year">
      <figcaption>"By harvest year"</figcaption>
      <YearColumns contents={contents} years={years}/>
    </figure>
  </div>
}

view PlotBars(contents: Tally) {
  live largest = largest_share(contents, plot_origins)

  for plot in Plot.all {
    share = contents.share(:plot(plot))
    <Mark class="bar" origin={:plot(plot)} share={share}>
      <span class="rail">
        <i
          style.width="{(100.0 * share / @largest).round_to(1)}%"
          style.background-color={plot.color}
        ></i>
      </span>
      <small>
        if share > 0.0 { {figures.liters(contents.liters_from(:plot(plot)))} }
      </small>
    </Mark>
  }
}

view GrapeRing(contents: Tally) {
  live percents = Grape.all.map(grape => 100.0 * contents.share(:grape(grape)))

  <div class="ring">
    <svg viewBox="-50 -50 100 100" aria-hidden="true">
      <circle class="empty-ring" r="39"/>
      for index, grape in Grape.all key index {
        <circle
          r="39"
          pathLength="100"
          transform="rotate(-90)"
          stroke={grape.color}
          stroke-dasharray="{@percents[index].to_fixed(2)} 100"
          stroke-dashoffset={(0.0 - @percents[..index].sum()).to_fixed(2)}
        />
      }
      <text y="4">{figures.liters(contents.total())}</text>
    </svg>
    <div>
      for grape in Grape.all {
        <Mark class="key" origin={:grape(grape)} share={contents.share(:grape(grape))}>
          <i style.background-color={grape.color}></i>
        </Mark>
      }
    </div>
  </div>
}

view YearColumns(contents: Tally, years: [Int]) {
  live largest = largest_share(contents, years.map(year => Origin.year(year)))

  <div class="years">
    for year in years {
      share = contents.share(:year(year))
      <Mark class="column" origin={:year(year)} share={share}>
        <i style.height="{(3.0 * share / @largest).round_to(2)}rem"></i>
      </Mark>
    }
  </div>
}

view Mark(origin: Origin, share: F64, children: view(), ...button) {
  live figure = figures.share_of(origin, share, selection.verdicts)

  <button
    class="plain mark"
    class.absent={share == 0.0}
    aria-label="{origin.label()}: {@figure}"
    aria-pressed={selection.chosen == :origin(origin)}
    on.click={selection.toggle(:origin(origin))}
    ...
  >
    <span class="name">{origin.label()}</span>
    children()
    <b>{@figure}</b>
  </button>
}

// The longest bar fills its chart. With no wine at all, any scale will do.
fn largest_share(contents: Tally, origins: [Origin]) -> F64 {
  var largest = 0.01
  for origin in origins { largest = max(largest, contents.share(origin)) }
  largest
}

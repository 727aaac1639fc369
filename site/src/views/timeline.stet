// The bar that plays the book, over a chart of where all the wine was after each entry.
import icons { Icon }
import ../cellar { Cellar }
import ../figures
import ../history { Step }
import ../narration
import ../replay

pub view Timeline() {
  live date = figures.date(replay.now.entry.date)
  live sentence = narration.describe(replay.now)

  <section class="timeline dark" aria-label="Replay">
    <Controls/>
    <p class="entry">
      <time>{@date}</time>
      <span class="sentence">{@sentence}</span>
      <em>{replay.now.entry.note}</em>
    </p>
    <div class="track">
      <History steps={replay.steps}/>
      <div class="future" style.left="{percent_at(replay.position, replay.last)}%"></div>
      <input
        type="range"
        aria-label="Entry in the book"
        aria-valuetext="{@date}: {@sentence}"
        min="0"
        max={replay.last}
        value={replay.position}
        on.input={replay.go_to(value)}
      />
    </div>
  </section>
}

view Controls() {
  live is_at_end = replay.position == replay.last

  <div class="controls">
    <button class="primary play" disabled={replay.last == 0} on.click={replay.toggle_playing()}>
      <Icon name={if replay.is_playing { icons.pause } else { icons.play }}/>
      if replay.is_playing { "Pause" } else if @is_at_end { "Replay" } else { "Play" }
    </button>
    <button
      class="ghost icon"
      aria-label="Previous entry"
      disabled={replay.position == 0}
      on.click={replay.go_to(replay.position - 1)}
    >
      <Icon name={icons.chevron_left}/>
    </button>
    <button
      class="ghost icon"
      aria-label="Next entry"
      disabled={@is_at_end}
      on.click={replay.go_to(replay.position + 1)}
    >
      <Icon name={icons.chevron_right}/>
    </button>
    <button
      class="ghost icon"
      aria-label="Last entry"
      disabled={@is_at_end}
      on.click={replay.go_to_end()}
    >
      <Icon name={icons.chevron_last}/>
    </button>
  </div>
}

// Each area is drawn in front of the one before, so that what shows of it is its own layer.
view History(steps: [Step]) {
  <svg viewBox="0 0 100 100" preserveAspectRatio="none" aria-hidden="true">
    <path class="in-cellar" d={area(steps, it => it.pressed)}/>
    <path class="lost" d={area(steps, it => it.bottled + it.lost)}/>
    <path class="bottled" d={area(steps, it => it.bottled)}/>
  </svg>
  <div class="year-marks">
    for start in year_starts(steps) {
      <span class="year" style.left="{percent_at(start.step, steps.size - 1)}%">
        "{start.year}"
      </span>
    }
  </div>
}

data YearStart { key year: Int, step: Int }

fn year_starts(steps: [Step]) -> List<YearStart> {
  var starts = List<YearStart>()
  for index, step in steps {
    year = step.entry.date.year
    if starts.last()?.year != year { starts.push(YearStart { year, step: index }) }
  }

  starts
}

fn area(steps: [Step], volume: fn(Cellar) -> Int) -> Text {
  // A book may have only write-offs, and then any scale will do.
  most = F64(max(steps[steps.size - 1].after.pressed, 1))
  var path = "M0 100"
  for index, step in steps {
    height = 100.0 * F64(volume(step.after)) / most
    path += "H{percent_at(index, steps.size - 1).to_fixed(2)}V{(100.0 - height).to_fixed(1)}"
  }

  path + "H100V100Z"
}

fn percent_at(step: Int, last: Int) -> F64 { 100.0 * F64(step) / F64(max(last, 1)) }

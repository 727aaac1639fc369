import icons { Icon }
import ../house_rules
import ../label { Percent, Thresholds }

pub view ThresholdSliders() {
  <div class="thresholds" role="group" aria-labelledby="thresholds-title">
    <span id="thresholds-title">"Least share for a label to name"</span>
    <Slider
      name="a plot"
      percent={house_rules.thresholds.plot}
      on.slide={house_rules.set_plot(value)}
    />
    <Slider
      name="a grape"
      percent={house_rules.thresholds.grape}
      on.slide={house_rules.set_grape(value)}
    />
    <Slider
      name="a year"
      percent={house_rules.thresholds.year}
      on.slide={house_rules.set_year(value)}
    />
    <button
      class="ghost icon small"
      aria-label="Reset the thresholds"
      data-tip="Back to the family's thresholds"
      disabled={house_rules.thresholds == Thresholds {}}
      on.click={house_rules.reset()}
    >
      <Icon name={icons.rotate_ccw}/>
    </button>
    if house_rules.is_unsaved {
      <p class="alert warning" role="alert">
        "These thresholds couldn't be saved in your browser, and will be lost when you leave."
      </p>
    }
  </div>
}

view Slider(name: Str, percent: Percent, on.slide: Percent) {
  <label>
    <span>"{name} " <b>"{percent}%"</b></span>
    <input
      type="range"
      aria-label="Threshold for {name}"
      min="50"
      max="100"
      value={percent}
      on.input={on.slide(value)}
    />
  </label>
}

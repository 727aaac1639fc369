// Every bottling in the book, as a bottle that's striped with its plots.
import icons { Icon }
import ../bottling { Bottling }
import ../figures
import ../house_rules
import ../replay
import ../selection
import ../tally { Tally }
import ./layers { Layers }
import ./threshold_sliders { ThresholdSliders }

const outline = "M-4-88h8v24q9 2 9 11v50q0 3-3 3h-20q-3 0-3-3v-50q0-9 9-11z"

pub view Rack() {
  live shelves = bottling.shelves(replay.bottlings)
  live bottled = replay.bottlings.filter(it => it.step <= replay.position)
  live missing = @bottled.count(it => it.misses(house_rules.thresholds))

  <section class="sheet" aria-labelledby="rack-title">
    <header>
      <h2 id="rack-title">"The wines"</h2>
      <p id="rack-summary" class.alarm={@missing > 0}>
        if @missing > 0 { <Icon name={icons.triangle_alert}/> }
        {summary(@missing, @bottled.size)}
      </p>
    </header>
    <svg class="definitions" aria-hidden="true">
      <clipPath id="bottle"><path d={outline}/></clipPath>
    </svg>
    <div class="shelves">
      for shelf in @shelves {
        <div class="shelf">
          <div class="bottles">
            for wine in shelf.bottlings { <Bottle wine={wine}/> }
          </div>
          <h3>{shelf.name}</h3>
        </div>
      }
    </div>
    <ThresholdSliders/>
  </section>
}

fn summary(missing: Int, bottled: Int) -> Text {
  if bottled == 0 { return "Nothing has been bottled yet" }
  if missing == 0 { return "Every wine meets the labeling thresholds" }
  "{missing} of {bottled} {if missing == 1 { "misses" } else { "miss" }} a labeling threshold"
}

view Bottle(wine: Bottling) {
  live contents = Tally.of(wine.wine)
  live is_bottled = wine.step <= replay.position
  live misses = @is_bottled and wine.misses(house_rules.thresholds)
  live is_unrelated = @contents.liters_from(selection.lit) == 0.0

  <button
    class="plain bottle"
    class.misses={@misses}
    class.unrelated={@is_unrelated or not @is_bottled}
    class.fresh={wine.step == replay.position}
    aria-label={wine.title()}
    aria-description={status(wine, @is_bottled, @misses)}
    aria-pressed={selection.chosen == :wine(wine.step)}
    data-tip="{wine.title()}: {status(wine, @is_bottled, @misses)}"
    on.click={selection.toggle(:wine(wine.step))}
  >
    <svg viewBox="-15 -90 30 92" aria-hidden="true">
      <path class="glass" d={outline}/>
      if @is_bottled {
        <g class="wine"><Layers contents={@contents} width={26.0} height={60.0}/></g>
        <rect class="capsule" x="-4.5" y="-89" width="9" height="22" rx="1.5"/>
      }
      <path class="shine" d="M-8.5-50v42"/>
      if @misses { <circle cy="-77" r="9"/><text y="-72.5">"!"</text> }
    </svg>
    <span>
      if wine.vintage() is some(year) { "’{(year % 100).zero_pad(2)}" } else { "NV" }
    </span>
  </button>
}

fn status(wine: Bottling, is_bottled: Bool, misses: Bool) -> Text {
  if not is_bottled { return "still to be bottled" }
  if misses { "misses a threshold" } else { figures.bottles(wine.bottles()) }
}

// The blending bench, on which a blend is tried before it's poured.
import icons { Icon }
import ../bench { Kind }
import ../figures
import ../replay
import ../trial { Trial }
import ./trial_blend { TrialBlend }
import ./trial_pours { PourForm, Pours, WriteButton }
import ./trial_sources { Sources }

pub view BenchButton() {
  <button
    id="try-a-blend"
    on.click={
      bench.open()
      Window.scroll_to("bench")
      Window.focus("bench")
    }
  >
    <Icon name={icons.flask_conical}/>
    "Try a blend"
  </button>
}

pub view BenchSheet(trial: Trial) {
  live sources = trial.sources()

  <section id="bench" class="sheet" tabindex="-1" aria-labelledby="bench-title">
    <header>
      <hgroup>
        <h2 id="bench-title">"A trial blend in {trial.into.label}"</h2>
        <p>
          "Nothing here is really poured. "
          "It starts from the cellar on {figures.date(replay.now.entry.date)}."
        </p>
      </hgroup>
      <button
        class="ghost icon small"
        aria-label="Close the bench"
        on.click={
          bench.close()
          Window.focus("try-a-blend")
        }
      >
        <Icon name={icons.x}/>
      </button>
    </header>
    <div class="ticks">
      <h3>"The label is to name"</h3>
      for kind in Kind.all { <Ticks kind={kind}/> }
    </div>
    <div class="halves">
      <div><TrialBlend trial={trial}/><Pours trial={trial}/><WriteButton trial={trial}/></div>
      <div>
        <h3>"What may go in"</h3>
        if @sources.is_empty() {
          <p>"No other vessel holds any wine."</p>
        } else {
          <PourForm sources={@sources}/>
          <Sources trial={trial}/>
        }
      </div>
    </div>
  </section>
}

view Ticks(kind: Kind) {
  <div class="kind" role="group" aria-label={kind.label}>
    <span aria-hidden="true">{kind.label}</span>
    <div>
      for origin in bench.choices(kind) key origin.label() {
        <label>
          <input
            type="checkbox"
            checked={bench.named.has(origin)}
            on.change={bench.tick(origin, checked)}
          />
          {origin.label()}
        </label>
      }
    </div>
  </div>
}

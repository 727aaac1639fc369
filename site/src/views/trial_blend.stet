// What a trial would leave in its vessel.
import ../bench { Kind }
import ../figures
import ../house_rules
import ../label { Verdict }
import ../replay
import ../tally { Tally }
import ../trial { Trial }
import ./verdicts { Verdicts }

pub view TrialBlend(trial: Trial) {
  live held = trial.cellar().held(trial.into)
  live verdicts = trial.verdicts(bench.named, house_rules.thresholds)

  <div id="blend" role="group" tabindex="-1" aria-labelledby="blend-title">
    <h3 id="blend-title" aria-live={if replay.is_playing { "off" } else { "polite" }}>
      "{trial.into.label} {if trial.pours.is_empty() { "starts with" } else { "would hold" }} "
      "{figures.exact_liters(@held)} "
      <small>"of {figures.exact_liters(trial.into.capacity())}"</small>
    </h3>
    if trial.blend() is some(wine) {
      <Verdicts verdicts={@verdicts}/>
      <dl>
        for kind in Kind.all {
          <Shares kind={kind} contents={Tally.of(wine)} verdicts={@verdicts}/>
        }
      </dl>
    } else {
      <p class="muted">"It's empty, so there are no verdicts yet."</p>
    }
  </div>
}

// Unlike the charts' marks, these aren't buttons, since choosing something else drops the pours.
view Shares(kind: Kind, contents: Tally, verdicts: [Verdict]) {
  <dt>{kind.label}</dt>
  <dd>
    for origin in bench.choices(kind) key origin.label() {
      share = contents.share(origin)
      if share == 0.0 and not bench.named.has(origin) { continue }
      <span class="share">
        match origin {
          :plot(plot) => <i style.background-color={plot.color}></i>
          :grape(grape) => <i style.background-color={grape.color}></i>
          :year(_) => ""
        }
        "{origin.label()} "
        <b>{figures.share_of(origin, share, verdicts)}</b>
      </span>
    }
  </dd>
}

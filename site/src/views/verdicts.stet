// A wine's label, held against the family's thresholds.
import icons { Icon }
import locale
import ../figures
import ../label { Verdict }

pub view Verdicts(verdicts: [Verdict]) {
  if verdicts.is_empty() {
    <p class="muted">"Its label names no plot, grape or year, so no threshold applies."</p>
  } else {
    <ul id="checks" aria-label="What its label names">
      for index, verdict in verdicts key index { <Row verdict={verdict}/> }
    </ul>
  }
}

view Row(verdict: Verdict) {
  live share = figures.exact_percent(verdict.hundredths)

  <li class.missed={not verdict.is_met}>
    <Icon name={if verdict.is_met { icons.check } else { icons.triangle_alert }}/>
    <span class="verdict">
      <b>{locale.list(verdict.origins.map(it => it.label()))}</b>
      " {@share} {if verdict.is_met { "meets" } else { "misses" }} {verdict.threshold}%"
    </span>
    <span class="meter">
      <i style.width="{F64(verdict.hundredths) / 100.0}%"></i>
      <u style.left="{verdict.threshold}%"></u>
    </span>
    if not verdict.is_met and verdict.hundredths + 50 >= verdict.threshold * 100 {
      <small>"That rounds to {verdict.threshold}%, but rounding doesn't count."</small>
    }
  </li>
}

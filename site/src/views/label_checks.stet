// A wine's label, held against the family's thresholds.
import icons { Icon }
import locale
import ../figures
import ../label { Check }

pub view LabelChecks(checks: [Check]) {
  if checks.is_empty() {
    <p class="muted">"Its label names no plot, grape or year, so no threshold applies."</p>
  } else {
    <ul id="checks" aria-label="What its label names">
      for index, check in checks key index { <Verdict check={check}/> }
    </ul>
  }
}

view Verdict(check: Check) {
  live share = figures.exact_percent(check.hundredths)

  <li class.missed={not check.is_met}>
    <Icon name={if check.is_met { icons.check } else { icons.triangle_alert }}/>
    <span class="verdict">
      <b>{locale.list(check.origins.map(it => it.label()))}</b>
      " {@share} {if check.is_met { "meets" } else { "misses" }} {check.threshold}%"
    </span>
    <span class="meter">
      <i style.width="{F64(check.hundredths) / 100.0}%"></i>
      <u style.left="{check.threshold}%"></u>
    </span>
    if not check.is_met and check.hundredths + 50 >= check.threshold * 100 {
      <small>"That rounds to {check.threshold}%, but rounding doesn't count."</small>
    }
  </li>
}

// The thresholds that the wines are held to, which this browser remembers.
import storage
import ./label { Percent, Thresholds }

live saved = storage.slot("thresholds", Thresholds {})

pub live thresholds = @saved.value
pub live is_unsaved = @saved.has_failed

pub fn set_plot(percent: Percent) { change(it => it.plot = percent) }

pub fn set_grape(percent: Percent) { change(it => it.grape = percent) }

pub fn set_year(percent: Percent) { change(it => it.year = percent) }

pub fn reset() { @saved.set(Thresholds {}) }

// Once a save has failed, the slot refuses every change that would replace another tab's. So the
// thresholds that the page shows are then saved whole.
fn change(make_change: pure fn(edit Thresholds)) {
  if not @saved.has_failed { return @saved.change(make_change) }
  var next = copy @thresholds
  make_change(edit next)
  @saved.set(next)
}

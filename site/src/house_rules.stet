// The thresholds that the wines are held to, which this browser remembers.
//
// Saving them is simpler than saving a book (see open_book.stet). A book is someone's work, so its
// save has to know what the browser really holds, and ask before it replaces another tab's. Three
// sliders are quickly set again, so nobody is asked about them, and one slot is enough.
import storage
import ./label { Percent, Thresholds }

live saved = storage.slot("thresholds", Thresholds {})

pub live thresholds = @saved.value
pub live is_unsaved = @saved.has_failed

pub fn set_plot(percent: Percent) { change(it => it.plot = percent) }

pub fn set_grape(percent: Percent) { change(it => it.grape = percent) }

pub fn set_year(percent: Percent) { change(it => it.year = percent) }

pub fn reset() { @saved.set(Thresholds {}) }

// Once a save has failed, the slot refuses every change that would replace another tab's. So the
// thresholds that the page shows are then saved whole.
fn change(make_change: pure fn(edit Thresholds)) {
  if not @saved.has_failed { return @saved.change(make_change) }
  var next = copy @thresholds
  make_change(edit next)
  @saved.set(next)
}

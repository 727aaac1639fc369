// The thresholds that the wines are held to, which this browser remembers.
import storage
import ./label { Percent, Thresholds }

live saved = storage.slot("thresholds", Thresholds {})

pub live thresholds = @saved.value

pub fn set_plot(percent: Percent) { @saved.change(it => it.plot = percent) }

pub fn set_grape(percent: Percent) { @saved.change(it => it.grape = percent) }

pub fn set_year(percent: Percent) { @saved.change(it => it.year = percent) }

pub fn reset() { @saved.set(Thresholds {}) }

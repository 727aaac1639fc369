// The thresholds that the wines are held to.
import ./label { Thresholds }

pub live thresholds = Thresholds {}

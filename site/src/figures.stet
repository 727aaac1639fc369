// How the page writes its numbers.
import time { Date }

const months = ["Jan", "Feb", "Mar", "Apr", "May", "Jun", "Jul", "Aug", "Sep", "Oct", "Nov", "Dec"]

// Writes milliliters as liters, with no digit dropped.
pub fn exact_liters(milliliters: Int) -> Text {
  var decimals = ".{(milliliters % 1000).zero_pad(3)}"
  while decimals.ends_with("0") or decimals == "." { decimals.truncate(decimals.size - 1) }
  "{(milliliters / 1000).with_commas()}{decimals} L"
}

expect [0, 1, 12_500, 1_200_000].map(exact_liters) == ["0 L", "0.001 L", "12.5 L", "1,200 L"]

pub fn bottles(count: Int) -> Text {
  if count == 1 { "1 bottle" } else { "{count.with_commas()} bottles" }
}

pub fn date(day: Date) -> Text { "{months[day.month - 1]} {day.day}, {day.year}" }

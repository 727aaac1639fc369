// How the page writes its numbers.
import time { Date }
import ./cellar { Euros }
import ./estate { Origin }
import ./label { Verdict }

const months = ["Jan", "Feb", "Mar", "Apr", "May", "Jun", "Jul", "Aug", "Sep", "Oct", "Nov", "Dec"]

// Writes milliliters as liters, with no digit dropped.
pub fn exact_liters(milliliters: Int) -> Text {
  var decimals = ".{(milliliters % 1000).zero_pad(3)}"
  while decimals.ends_with("0") or decimals == "." { decimals.truncate(decimals.size - 1) }
  "{(milliliters / 1000).with_commas()}{decimals} L"
}

expect [0, 1, 12_500, 1_200_000].map(exact_liters) == ["0 L", "0.001 L", "12.5 L", "1,200 L"]

pub fn bottles(count: Int) -> Text {
  if count == 1 { "1 bottle" } else { "{count.with_commas()} bottles" }
}

pub fn date(day: Date) -> Text { "{months[day.month - 1]} {day.day}, {day.year}" }

pub fn month(day: Date) -> Text { "{months[day.month - 1]} {day.year}" }

// A trace of wine is never written as none at all.
pub fn liters(amount: F64) -> Text {
  if 0.0 < amount < 0.5 { "<1 L" } else { "{whole(amount).with_commas()} L" }
}

// Takes a share from 0 to 1. This only writes 100% for a wine that has nothing else in it.
pub fn percent(share: F64) -> Text {
  if share == 0.0 { return "–" }
  if share < 0.0005 { return "<0.1%" }
  if share == 1.0 { return "100%" }
  if share >= 0.9995 { return ">99.9%" }
  "{(share * 100.0).to_fixed(1)}%"
}

expect [0.0, 0.0001, 0.1236, 0.9999, 1.0].map(percent) == ["–", "<0.1%", "12.4%", ">99.9%", "100%"]
expect [0.0, 0.2, 1234.5].map(liters) == ["0 L", "<1 L", "1,235 L"]

pub fn whole(number: F64) -> Int { number.round().to_int() else panic("every figure is finite") }

// Writes hundredths of a percent, as a label's verdict gives them.
pub fn exact_percent(hundredths: Int) -> Text {
  "{hundredths / 100}.{(hundredths % 100).zero_pad(2)}%"
}

// Whatever has a verdict of its own is given that verdict's figure, so that the two never disagree.
pub fn share_of(origin: Origin, share: F64, verdicts: [Verdict]) -> Text {
  own = verdicts.first_where(it => it.origins == [origin]) else return percent(share)
  exact_percent(own.hundredths)
}

pub fn euros(amount: Euros) -> Text { whole_euros(amount.to_int(:half_up)) }

// Writes a sum from the book, with its cents if it has any.
pub fn exact_euros(amount: Euros) -> Text {
  (whole, cents) = (whole_euros(amount.units / 100), amount.units % 100)
  if cents == 0 { whole } else { "{whole}.{cents.zero_pad(2)}" }
}

expect [0, 5, 1_590_000, 123_450].map(cents => exact_euros(Euros.units(cents)))
  == ["€0", "€0.05", "€15,900", "€1,234.50"]

pub fn whole_euros(amount: Int) -> Text {
  "{if amount < 0 { "−" } else { "" }}€{amount.abs().with_commas()}"
}

// A profit or a loss, which always has its sign.
pub fn profit(amount: Int) -> Text {
  if amount > 0 { "+{whole_euros(amount)}" } else { whole_euros(amount) }
}

expect [-1200, 0, 35].map(profit) == ["−€1,200", "€0", "+€35"]

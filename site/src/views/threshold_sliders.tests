import test_tabs { css, open_tab }
import ../page_helpers { wine_verdicts }

with test_tabs

const summary = css("#rack-summary")
const percents = css(".thresholds b")
const warning = css(".thresholds [role=alert]")

test "each slider judges the wines again, and a reset brings back the family's thresholds" {
  tab = open_tab("/")

  // This lets in Chapel Hill 2022, at 94.76%, but not Old Vines 2023.
  tab.type("Threshold for a plot", "94")
  expect tab.texts(summary) == ["4 of 29 miss a labeling threshold"]
  expect tab.count(css(".bottle.misses")) == 4
  tab.type("Threshold for a plot", "88")
  tab.type("Threshold for a grape", "69")
  expect tab.texts(summary) == ["1 of 29 misses a labeling threshold"]
  tab.type("Threshold for a year", "79")
  expect tab.texts(summary) == ["Every wine meets the labeling thresholds"]
  tab.click("Reset the thresholds")
  expect tab.texts(percents) == ["95%", "85%", "90%"]
  expect tab.count(css(".bottle.misses")) == 5
}

test "two tabs share the thresholds, which outlast a reload" {
  (first, second) = (open_tab("/"), open_tab("/"))
  first.type("Threshold for a grape", "86")
  second.type("Threshold for a year", "100")
  first.reload()
  first.click("Viognier 2024")
  expect first.texts(wine_verdicts) == ["Viognier 85.00% misses 86%", "2024 100.00% meets 100%"]
}

test "a threshold that the browser had no room for doesn't stop later ones from being kept" {
  (first, second) = (open_tab("/"), open_tab("/"))
  first.set_storage_full(true)
  first.type("Threshold for a grape", "86")
  first.set_storage_full(false)
  second.type("Threshold for a grape", "70")
  first.type("Threshold for a plot", "90")
  expect first.texts(percents) == ["90%", "86%", "90%"]
  first.reload()
  expect first.texts(percents) == ["90%", "86%", "90%"]
}

test "a warning stays for as long as the thresholds aren't kept" {
  tab = open_tab("/")
  for is_full in [true, true, false, true] {
    tab.set_storage_full(is_full)
    tab.press_in("Threshold for a grape", "left")
    if tab.is_visible("Dismiss") { tab.click("Dismiss") }
    expect tab.is_visible(warning) == is_full
  }
}

test "a reset that isn't kept has only its own warning, and a reload undoes it without asking" {
  tab = open_tab("/")
  tab.type("Threshold for a grape", "80")
  tab.set_storage_full(true)
  tab.click("Reset the thresholds")
  expect tab.texts(percents) == ["95%", "85%", "90%"] and tab.is_visible(warning)
  expect tab.count(css(".masthead [role=alert]")) == 0
  tab.reload()
  expect tab.browser_messages() == [] and tab.count(warning) == 0
  expect tab.texts(percents) == ["95%", "80%", "90%"]
}

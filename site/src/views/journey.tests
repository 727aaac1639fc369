import test_tabs { css, open_tab }
import ../page_helpers { click_vessel, timeline_sentence }

with test_tabs

test "a wine's journey has just the vessels and the entries that made it" {
  tab = open_tab("/")
  tab.click("Viognier 2024")
  expect tab.texts(css("#journey-title")) == ["The journey of Viognier 2024"]
  expect tab.texts(css("#journey .lane")) == ["Tank 3", "Tank 7"]
  expect tab.texts(css("#journey .tick")) == ["Sep 2024", "Jan 2025", "Mar 2025"]
  expect [".pressing", ".transfer", ".loss", ".bottling"].map(
    kind => tab.count(css(".chart {kind}"))
  ) == [2, 1, 0, 1]

  // The thickest band is 46 high, and 85% of it is Viognier.
  expect tab.attribute(css(".stripes[fill='#e6b735']"), "d")?.contains("v-39.10") == true

  // The transfer goes from the middle of Tank 7's lane to the middle of Tank 3's.
  pipe_path = tab.attribute(css(".chart .transfer"), "d") else ""
  expect pipe_path.contains(" 68C") and pipe_path.ends_with(" 30")
}

test "clicking an entry of the journey goes to that day" {
  tab = open_tab("/")
  tab.click("Viognier 2024")
  tab.click(css(".event:has(.transfer)"))
  expect tab.texts(timeline_sentence) == ["Moved 240 L from Tank 7 into Tank 3"]
}

test "an empty vessel has no journey" {
  tab = open_tab("/")
  click_vessel(tab, "Tank 4")
  expect tab.is_visible("There's no wine to follow here.")
}

// The figures here are the owner's, from the ticket that asked for the bench.
import json
import test_tabs { BrowserTab, css, open_tab }
import ./samples { small_book }

with test_tabs

const volume = css("#blend-title")
const verdicts = css("#bench .verdict")
const shares = css("#blend .share")

fn choose(tab: BrowserTab, vessel: Str) { tab.click(css(".vessel[aria-label='{vessel}']")) }

fn click_ticks(tab: BrowserTab, names: [Str]) {
  for name in names { tab.click(css(".ticks label", text: name)) }
}

fn open_bench(tab: BrowserTab, vessel: Str, names: [Str]) {
  choose(tab, vessel)
  tab.click("Try a blend")
  click_ticks(tab, names)
}

fn bench_on(vessel: Str, names: [Str]) -> BrowserTab {
  tab = open_tab("/")
  open_bench(tab, vessel, names)
  tab
}

fn store_book(tab: BrowserTab, book: Text) {
  tab.store(:local, "book", "\{\"own_book\": {json.encode(book)}}")
}

test "the bench gives the verdicts that a bottle would get, and follows the sliders" {
  tab = bench_on("Tank 1", ["2026", "Grenache"])
  expect tab.texts(volume) == ["Tank 1 starts with 4,873.5 L of 8,000 L"]
  expect tab.texts(verdicts) == ["Grenache 82.84% misses 85%", "2026 100.00% meets 90%"]
  tab.type("Threshold for a grape", "82")
  expect tab.texts(verdicts)[0] == "Grenache 82.84% meets 82%"
  click_ticks(tab, ["2026", "Syrah"])
  expect tab.texts(verdicts)
    == ["Syrah and Grenache 100.00% meets 82%", "Syrah 17.15% meets 5%", "Grenache 82.84% meets 5%"]
}

test "the bench, the charts and the map give the figure of whatever is ticked" {
  tab = bench_on("Tank 1", ["Long Field", "Cinsault"])
  expect tab.texts(shares) == [
    "Stone Terrace 17.2%",
    "Long Field 82.84%",
    "Syrah 17.2%",
    "Grenache 82.8%",
    "Cinsault 0.00%",
    "2026 100%",
  ]
  expect tab.is_visible("Long Field: 82.84%") and tab.texts(css("#map .figure"))[3] == "82.84%"
  tab.click("Close the bench")
  expect tab.count(css("#bench")) == 0 and tab.is_visible("Long Field: 82.8%")
}

test "an empty vessel has a bench, and no verdicts" {
  tab = bench_on("Tank 4", ["Syrah", "Grenache"])
  expect tab.texts(volume) == ["Tank 4 starts with 0 L of 2,000 L"]
  expect tab.count(verdicts) == 0 and tab.is_visible("It's empty, so there are no verdicts yet.")
}

test "a ticked year can still be unticked once the book has lost it" {
  tab = bench_on("Keg", ["2026"])
  store_book(tab, small_book)
  expect tab.texts(verdicts) == ["2026 0.00% misses 90%"]
  click_ticks(tab, ["2026"])
  expect tab.count(verdicts) == 0
  expect tab.texts(css(".ticks [aria-label='Harvest year'] label")) == ["2023", "2024"]
}

// The bench, on the page. The expected figures came from the owner, and not from this code.
import test_tabs { BrowserTab, css, open_blank_tab, open_tab, role, wait }
import ./history { verdier_book }
import ./page_helpers {
  click_vessel, draft_field, held_in, is_in_sight, open_book_of, store_book, totals, wine_verdicts,
  write_draft,
}
import ./samples { frosty_book, small_book }

with test_tabs

const volume = css("#blend-title")
const verdicts = css("#bench .verdict")
const shares = css("#blend .share")
const pours = css("#pours li")

fn click_ticks(tab: BrowserTab, names: [Str]) {
  for name in names { tab.click(css(".ticks label", text: name)) }
}

fn open_bench(tab: BrowserTab, vessel: Str, names: [Str]) {
  click_vessel(tab, vessel)
  tab.click("Try a blend")
  click_ticks(tab, names)
}

fn bench_on(vessel: Str, names: [Str]) -> BrowserTab {
  tab = open_tab("/")
  open_bench(tab, vessel, names)
  tab
}

fn type_pour(tab: BrowserTab, liters: Str, from: Str) {
  tab.type(css("#bench select"), from)
  tab.type("Liters", liters)
  tab.click("Pour")
}

// What the bench says of each source, by its name.
fn advice(tab: BrowserTab) -> Map<Text, Text> {
  (ranges, reasons) = (tab.texts(css("#sources .range")), tab.texts(css("#sources .reason")))
  var found = Map<Text, Text>()
  for index, source in tab.texts(css("#sources .source")) {
    found[source] = [ranges[index], reasons[index]].filter(it => not it.is_empty()).join(". ")
  }

  found
}

fn with_a_range(tab: BrowserTab) -> List<Text> {
  said = advice(tab)
  said.keys().filter(it => not said[it].starts_with("No amount would do"))
}

test "the bench gives the verdicts that a bottle would get, and follows the sliders" {
  tab = bench_on("Tank 1", ["2026", "Grenache"])
  expect tab.texts(volume) == ["Tank 1 starts with 4,873.5 L of 8,000 L"]
  expect tab.texts(verdicts) == ["Grenache 82.84% misses 85%", "2026 100.00% meets 90%"]
  tab.type("Threshold for a grape", "82")
  expect tab.texts(verdicts)[0] == "Grenache 82.84% meets 82%"
  click_ticks(tab, ["2026", "Syrah"])
  expect tab.texts(verdicts)
    == ["Syrah and Grenache 100.00% meets 82%", "Syrah 17.15% meets 5%", "Grenache 82.84% meets 5%"]
}

test "the bench, the charts and the map give the figure of whatever is ticked" {
  tab = bench_on("Tank 1", ["Long Field", "Cinsault"])
  expect tab.texts(shares) == [
    "Stone Terrace 17.2%",
    "Long Field 82.84%",
    "Syrah 17.2%",
    "Grenache 82.8%",
    "Cinsault 0.00%",
    "2026 100%",
  ]
  expect tab.is_visible("Long Field: 82.84%") and tab.texts(css("#map .figure"))[3] == "82.84%"
  tab.click("Close the bench")
  expect tab.count(css("#bench")) == 0 and tab.is_visible("Long Field: 82.8%")
}

test "an empty vessel has a bench, and no verdicts" {
  tab = bench_on("Tank 4", ["Syrah", "Grenache"])
  expect tab.texts(volume) == ["Tank 4 starts with 0 L of 2,000 L"]
  expect tab.count(verdicts) == 0 and tab.is_visible("It's empty, so there are no verdicts yet.")
}

test "a ticked year can still be unticked once the book has lost it" {
  tab = bench_on("Keg", ["2026"])
  store_book(tab, small_book)
  expect tab.texts(verdicts) == ["2026 0.00% misses 90%"]
  click_ticks(tab, ["2026"])
  expect tab.count(verdicts) == 0
  expect tab.texts(css(".ticks [aria-label='Harvest year'] label")) == ["2023", "2024"]
}

test "each pour adds to the blend, and they can be taken back one by one" {
  tab = bench_on("Tank 4", ["Syrah"])
  type_pour(tab, "600", "Barrel 1")
  expect not tab.texts(css("#bench option")).has("Barrel 1")
  type_pour(tab, " 200.5 L", "Tank 3")
  expect tab.texts(pours) == ["600 L from Barrel 1", "200.5 L from Tank 3"]
  expect tab.texts(volume) == ["Tank 4 would hold 800.5 L of 2,000 L"]
  expect tab.texts(verdicts) == ["Syrah 74.95% misses 85%"]
  expect tab.texts(shares)
    == ["Chapel Hill 75.0%", "North Slope 25.0%", "Syrah 74.95%", "Viognier 25.0%", "2026 100%"]

  tab.click("Take back the last pour")
  expect tab.texts(verdicts) == ["Syrah 100.00% meets 85%"]
  tab.click("Take back the last pour")
  expect tab.count(pours) == 0 and tab.count(verdicts) == 0
}

test "a pour that the book would refuse is refused with a reason, and changes nothing" {
  unreadable = "Write more than 0 liters, with no commas and up to three decimals, as in 1060.125."
  tab = bench_on("Tank 3", ["Viognier", "2026"])
  for (liters, from, reason) in [
    ("0", "Tank 7", unreadable),
    ("662.401", "Tank 7", "Tank 7 only holds 662.4 L by then."),
    ("1.0005", "Tank 7", unreadable),
    ("1060.001", "Tank 2", "Tank 3 only has room for 1,060 L."),
    ("", "Tank 2", unreadable),
    ("-1", "Tank 2", unreadable),
    ("1,060", "Tank 2", unreadable),
    ("9223372036854775.807", "Tank 2", "Tank 2 only holds 2,928 L by then."),
    ("99999999999999999999", "Tank 2", unreadable),
  ] {
    type_pour(tab, liters, from)
    expect tab.texts(role(:alert)) == [reason] and tab.value("Liters") == liters
    expect tab.count(pours) == 0 and tab.texts(volume) == ["Tank 3 starts with 1,440 L of 2,500 L"]
  }

  type_pour(tab, "662.4", "Tank 7")
  expect tab.count(role(:alert)) == 0 and tab.texts(pours) == ["662.4 L from Tank 7"]

  // Tank 7 has run out, and the next pour comes from the source that the form now shows.
  expect tab.value(css("#bench select")) == "tank_1"
  tab.type("Liters", "1")
  tab.press("enter")
  expect tab.texts(pours)[1] == "1 L from Tank 1"
  for _ in 0..2 { tab.click("Take back the last pour") }
  expect tab.value(css("#bench select")) == "tank_7"
}

test "the rest of the page goes on showing the real cellar, and nothing is saved" {
  rest = css(".masthead, .dashboard > :not(#bench), .timeline")
  tab = bench_on("Tank 3", ["Viognier", "2026"])
  before = tab.texts(rest)
  type_pour(tab, "300", "Keg")
  expect tab.count(pours) == 1 and tab.texts(rest) == before
  expect tab.texts(css("#inspector hgroup p")) == ["1,440 L of 2,500 L on Nov 22, 2026"]
  expect tab.stored(:local, "book") is none
  tab.reload()
  expect tab.browser_messages() == []
}

type Change = step | replay | other_vessel | bottle | escape | other_book

test "a move, a new book or another choice drops the pours for good, and keeps the ticks" {
  set_time_limit(120s)
  tab = bench_on("Tank 3", ["Viognier"])
  type_pour(tab, "10", "Keg")
  type_pour(tab, "0", "Keg")
  expect tab.count(pours) == 1 and tab.count(role(:alert)) == 1

  // Each change is then undone.
  match each(Change.all) {
    :step => for button in ["Previous entry", "Next entry"] { tab.click(button) }
    :replay => for button in ["Replay", "Last entry"] { tab.click(button) }
    :other_vessel => for vessel in ["Keg", "Tank 3"] { click_vessel(tab, vessel) }
    :bottle => {
      tab.click("Viognier 2023")
      click_vessel(tab, "Tank 3")
    }
    :escape => {
      tab.press_in("Pour", "escape")
      click_vessel(tab, "Tank 3")
    }
    :other_book => for note in ["# A note.", ""] { store_book(tab, verdier_book + note) }
  }

  expect tab.count(pours) == 0 and tab.count(role(:alert)) == 0
  expect tab.texts(verdicts) == ["Viognier 100.00% meets 85%"]
}

test "a tick, a slider or closing the bench keeps the pours" {
  tab = bench_on("Tank 3", [])
  type_pour(tab, "60", "Keg")
  click_ticks(tab, ["Viognier"])
  tab.type("Threshold for a grape", "97")
  tab.click("Close the bench")
  tab.click("Try a blend")
  expect tab.texts(pours) == ["60 L from Keg"]
  expect tab.texts(verdicts) == ["Viognier 96.00% misses 97%"]
}

test "a source's most meets the threshold, and a milliliter more misses it" {
  tab = bench_on("Tank 3", ["Viognier", "2026"])
  expect tab.texts(verdicts) == ["Viognier 100.00% meets 85%", "2026 100.00% meets 90%"]
  said = advice(tab)
  expect said["Tank 7"] == "Up to 254.117 L. Stopped by Viognier (85%)"
  expect said["Keg"] == "Up to 240.641 L. Stopped by 2026 (90%)"
  expect said.keys().join(", ")
    == "Tank 1, Tank 2, Tank 6, Tank 7, Barrel 1, Barrel 2, Barrel 3, Barrel 4, Old Cask, Keg"

  tab.click("Pour the most from Tank 7")
  expect tab.texts(volume) == ["Tank 3 would hold 1,694.117 L of 2,500 L"]
  expect tab.texts(verdicts)[0] == "Viognier 85.00% meets 85%"
  tab.click("Take back the last pour")
  type_pour(tab, "254.118", "Tank 7")
  expect tab.texts(verdicts)[0] == "Viognier 84.99% misses 85%"
  expect tab.texts(shares).has("Viognier 84.99%")
  expect tab.texts(css("#cellar .amount"))[2] == "1,440 L" and tab.stored(:local, "book") is none
}

test "the ranges follow the sliders, and a full vessel has none" {
  tab = bench_on("Tank 3", ["Viognier", "2026"])
  tab.type("Threshold for a grape", "80")
  expect advice(tab)["Tank 7"] == "Up to 360 L. Stopped by Viognier (80%)"
  tab.type("Threshold for a grape", "50")
  said = advice(tab)
  expect said["Tank 7"] == "Up to 662.4 L. Stopped by Tank 7 running out"
  expect said["Tank 2"] == "Up to 1,060 L. Stopped by Tank 3 being full"
  expect said["Old Cask"] == "Up to 376.612 L. Stopped by 2026 (90%)"
  tab.click("Pour the most from Tank 2")
  expect advice(tab).values() == List.filled(10, Text("No amount would do. Tank 3 is full"))
}

test "a blend that no one source can rescue is rescued by two" {
  tab = bench_on("Tank 1", ["Grenache", "2026"])
  expect advice(tab).size == 10 and with_a_range(tab) == []
  type_pour(tab, "600", "Barrel 3")
  expect tab.texts(verdicts)[0] == "Grenache 84.72% misses 85%"
  expect not advice(tab).has("Barrel 3")
  expect advice(tab)["Barrel 4"] == "From 99.834 L to 600 L. Stopped by Barrel 4 running out"
  tab.click("Pour the least from Barrel 4")
  expect tab.texts(verdicts)[0] == "Grenache 85.00% meets 85%"
}

test "a blend of two grapes is built in an empty vessel" {
  tab = bench_on("Tank 4", ["Syrah", "Grenache"])
  expect with_a_range(tab) == ["Tank 1"]
  expect advice(tab)["Tank 1"] == "Up to 2,000 L. Stopped by Tank 4 being full"
  type_pour(tab, "10", "Barrel 1")
  expect tab.texts(verdicts)[2] == "Grenache 0.00% misses 5%"
  said = advice(tab)
  expect said["Barrel 3"] == "From 0.527 L to 190 L. Stopped by Syrah (5%)"
  expect said["Old Cask"] == "From 3.13 L to 6.983 L. Stopped by Syrah and Grenache together (85%)"
  expect said["Barrel 2"] == "No amount would do"
}

fn go_to_december_2023(tab: BrowserTab) {
  steps = history.replay(verdier_book)
  step = steps.find_last_where(it => "{it.entry.date}" == "2023-12-06") else panic("no such day")
  tab.type("Entry in the book", "{step}")
}

test "the bench starts from the cellar at the timeline's entry" {
  tab = bench_on("Tank 3", ["Viognier", "2023"])
  go_to_december_2023(tab)
  expect tab.texts(volume) == ["Tank 3 starts with 1,305 L of 2,500 L"]
  expect advice(tab)["Tank 7"] == "Up to 230.294 L. Stopped by Viognier (85%)"
  tab.click("Pour the most from Tank 7")
  tab.click("Next entry")
  expect tab.count(pours) == 0
  expect tab.texts(verdicts) == ["Viognier 84.96% misses 85%", "2023 100.00% meets 90%"]
}

test "the bench starts from what was measured" {
  set_time_limit(120s)
  readings = "2027-03-01 measure 0 L in Keg after spillage\n2027-03-01 measure 1360 L in Tank 3"
  tab = open_book_of(verdier_book + readings)
  expect held_in(tab, "Tank 3") == "1,360 L"
  tab.click("Try a blend")
  tab.click(css(".ticks label", text: "Viognier"))
  sources = tab.texts(css("#sources .source"))
  expect sources.size == 9 and not sources.has("Keg")
  expect (sources[3], tab.texts(css("#sources .range"))[3]) == ("Tank 7", "Up to 240 L")
}

test "all that stops a source is given, and with nothing ticked only room and supply count" {
  tab = open_book_of(frosty_book)
  open_bench(tab, "Tank 6", [])
  expect advice(tab).values() == ["Up to 225 L. Stopped by Tank 6 being full and Keg running out"]
  click_ticks(tab, ["Viognier"])
  expect advice(tab).values()
    == ["Up to 225 L. Stopped by Viognier (85%), Tank 6 being full, and Keg running out"]
  tab.click("Pour the most from Keg")
  expect tab.is_visible("No other vessel holds any wine.")
}

fn grapes_of(tab: BrowserTab, source: Str) -> List<Text> {
  row = tab.texts(css("#sources .source")).find(source) else panic("{source} isn't a source")
  tab.texts(css("#sources tbody tr:nth-child({row + 1}) .grapes li"))
}

test "each source gives its grapes, whatever is ticked or poured" {
  cask: List<Text> = ["Syrah 42.5%", "Grenache 21.0%", "Mourvèdre 36.5%"]
  tab = bench_on("Tank 1", each([], ["Grenache"]))
  expect grapes_of(tab, "Barrel 4") == ["Grenache 100%"] and grapes_of(tab, "Old Cask") == cask
  type_pour(tab, "600", "Barrel 3")
  type_pour(tab, "100", "Old Cask")
  expect grapes_of(tab, "Barrel 4") == ["Grenache 100%"] and grapes_of(tab, "Old Cask") == cask
  go_to_december_2023(tab)
  expect grapes_of(tab, "Tank 3") == ["Viognier 100%"]
  tab.click("Next entry")
  expect grapes_of(tab, "Tank 3") == ["Viognier 85.0%", "Roussanne 15.0%"]
}

// Tank 2 has a trace of Syrah, and the Keg's shares are halfway between two figures.
const awkward_book = """
  2027-09-01 press 4444.443 L from Almond Grove into Tank 2 costing €1
  2027-09-01 press 0.001 L from Chapel Hill into Tank 2 costing €1
  2027-09-01 press 175.5 L from Windmill into Keg costing €1
  2027-09-01 press 24.5 L from Old Vines into Keg costing €1
  """

test "a source's grapes are in the grape chart's order, and are rounded as they are there" {
  tab = open_book_of(awkward_book)
  click_vessel(tab, "Keg")
  charted = tab.texts(css("#by-grape b"))
  open_bench(tab, "Tank 1", ["Syrah", "Grenache"])
  expect grapes_of(tab, "Tank 2") == ["Syrah <0.1%", "Roussanne >99.9%"]
  for liters in ["0.001", "33.3", "7.777", "100"] {
    type_pour(tab, liters, "Keg")
    expect grapes_of(tab, "Keg") == ["Grenache {charted[1]}", "Mourvèdre {charted[2]}"]
  }
}

const write = "Write it in the book"
const why_not = css("#why-not")

test "a trial is written as an ordinary draft, and once it's used the vessel is as it was shown" {
  set_time_limit(120s)
  lines = """
    2026-11-22 move 600 L from Barrel 3 into Tank 1
    2026-11-22 move 99.834 L from Barrel 4 into Tank 1

    """
  tab = bench_on("Tank 1", ["Grenache", "2026"])
  balance = tab.texts(totals)
  expect tab.is_disabled(write) and tab.texts(why_not) == ["There's no pour to write yet."]
  type_pour(tab, "600", "Barrel 3")
  tab.click("Pour the least from Barrel 4")
  shown = (tab.texts(verdicts), tab.texts(shares))
  expect tab.texts(why_not) == [""]

  tab.click(write)
  expect tab.value(draft_field) == verdier_book + lines
  expect is_in_sight(tab, 194) and is_in_sight(tab, 195)
  tab.click("Cancel")
  expect tab.stored(:local, "book") is none and tab.count(pours) == 2

  tab.click(write)
  tab.click("Use this book")
  click_vessel(tab, "Tank 1")
  expect tab.texts(css("#inspector hgroup p")) == ["5,573.334 L of 8,000 L on Nov 22, 2026"]
  expect tab.count(pours) == 0 and (tab.texts(verdicts), tab.texts(shares)) == shown
  expect tab.texts(totals) == balance

  tab.click("Edit your book")
  expect tab.value(draft_field) == verdier_book + lines
  bottling = `2027-06-12 bottle all from Tank 1 as "Grenache 2026" at €9`
  write_draft(tab, verdier_book + lines + bottling)
  tab.click("Use this book")
  tab.click("Grenache 2026")
  expect tab.texts(wine_verdicts) == ["Grenache 85.00% meets 85%", "2026 100.00% meets 90%"]
}

test "a pour is written on a line of its own, in liters that the book can read" {
  set_time_limit(120s)
  (book, vessel, source, added) = each(
    (verdier_book, "Tank 3", "Tank 2", "2026-11-22 move 1060 L from Tank 2 into Tank 3\n"),
    (frosty_book, "Tank 6", "Keg", "\n2027-09-20 move 225 L from Keg into Tank 6\n"),
  )
  tab = open_book_of(book)
  open_bench(tab, vessel, [])
  tab.click("Pour the most from {source}")
  tab.click(write)
  expect tab.value(draft_field) == "{book}{added}"
}

// Pours once, and returns why that can't be written.
fn try_to_write(tab: BrowserTab) -> List<Text> {
  tab.click("Pour the most from Tank 7")
  tab.press_in(write, "enter")
  expect tab.count(pours) == 1 and tab.is_disabled(write) and tab.count(css("dialog")) == 0
  tab.texts(why_not)
}

test "a trial can't be written earlier in the book" {
  tab = bench_on("Tank 3", ["Viognier", "2023"])
  go_to_december_2023(tab)
  expect try_to_write(tab) == ["A trial can only be written at the book's last entry."]
}

test "a trial can't be written over a draft that's put away" {
  set_time_limit(120s)
  tab = bench_on("Tank 3", [])
  tab.click("Edit the book")
  tab.type(draft_field, "# Mine.")
  tab.press_in("Cancel", "escape")
  expect try_to_write(tab) == ["A draft is put away, so use it or cancel it in the editor first."]
  tab.click("Edit the book")
  expect tab.value(draft_field) == "# Mine."
  tab.click("Cancel")

  // The trial's own draft can be put away too, and isn't written twice.
  tab.click(write)
  tab.press_in("Cancel", "escape")
  expect tab.is_disabled(write) and tab.is_focused(write)
  tab.click("Edit the book")
  expect tab.value(draft_field) == "{verdier_book}2026-11-22 move 662.4 L from Tank 7 into Tank 3\n"
}

test "a trial can't be written over a saved book that doesn't replay" {
  tab = open_book_of("2027-09-10 press 750 L from Windmill into Tank 6 costing €10.850")
  stored = tab.stored(:local, "book")
  open_bench(tab, "Tank 3", [])
  expect try_to_write(tab) == ["Your saved book can't be replayed, so mend it in the editor first."]
  expect tab.stored(:local, "book") == stored
}

test "a trial's draft asks before it replaces a book that another tab has saved" {
  set_time_limit(120s)
  tab = bench_on("Tank 3", [])
  tab.click("Pour the most from Keg")
  tab.click(write)
  store_book(tab, small_book)
  stored = tab.stored(:local, "book")
  tab.click("Use this book")
  tab.click("Go back")
  expect tab.stored(:local, "book") == stored and tab.count(pours) == 0
}

fn tab_to(tab: BrowserTab, control: Str) {
  for _ in 0..40 {
    if tab.is_focused(control) { break }
    tab.press("tab")
  }

  expect tab.is_focused(control)
}

test "a blend can be tried and written with only a keyboard" {
  set_time_limit(120s)
  tab = open_book_of(frosty_book)
  tab.press_in(css(".vessel[aria-label='Tank 1']"), "enter")
  tab_to(tab, "Try a blend")
  tab.press("enter")
  expect tab.is_focused(css("#bench"))
  tab_to(tab, role(:checkbox, "Viognier"))
  tab.press("space")
  tab_to(tab, "Pour the most from Tank 6")
  tab.press("enter")
  expect tab.is_focused(css("#blend")) and tab.texts(verdicts) == ["Viognier 100.00% meets 85%"]

  // The focus stays on the bench when the button that had it goes.
  tab_to(tab, "Take back the last pour")
  tab.press("enter")
  expect tab.count(pours) == 0 and tab.count(css("#bench :focus")) == 1
  tab_to(tab, "Liters")
  for key in ["7", "enter", "shift+tab", "shift+tab"] { tab.press(key) }
  expect tab.is_focused(write)
  tab.press("enter")
  expect tab.value(draft_field) == "{frosty_book}\n2027-09-20 move 7 L from Tank 6 into Tank 1\n"
}

fn is_above_timeline(tab: BrowserTab, target: Str) -> Bool {
  wait(1s)
  box = tab.bounding_box(target)
  0.0 <= box.y and box.y + box.height <= tab.bounding_box(css(".timeline")).y
}

test "the bench fits a phone and a desk, and a pour brings its verdicts into sight" {
  set_time_limit(120s)
  tab = open_blank_tab()
  tab.add_touch_screen()
  tab.resize(each(320, 800, 1280), 740)
  tab.visit("/")
  open_bench(tab, "Tank 4", [])
  expect is_above_timeline(tab, css("#bench-title"))
  click_ticks(tab, ["Syrah", "Grenache"])
  type_pour(tab, "10", "Barrel 1")
  expect is_above_timeline(tab, css("#checks"))
  expect not tab.overflows_horizontally(css("html"))
  expect not tab.overflows_horizontally(css("#sources"))
  tab.click("Pour the most from Old Cask")
  expect is_above_timeline(tab, css("#checks"))
}

test "the sources' grapes fit a phone" {
  set_time_limit(120s)
  (book, name) = each((verdier_book, "Grenache"), (awkward_book, "2027"))
  tab = open_book_of(book)
  open_bench(tab, "Tank 1", [name])
  for width in [320, 360, 390] {
    tab.resize(width, 740)
    expect not tab.overflows_horizontally(css("html"))
    expect not tab.overflows_horizontally(css("#sources"))
  }
}

test "no run of clicks and keys from an open bench breaks the page" {
  set_time_limit(5m)
  tab = open_book_of(small_book)
  open_bench(tab, "Keg", ["Syrah"])
  tab.run_random_steps(40)
}

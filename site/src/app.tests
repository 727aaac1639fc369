// The figures here come from a separate replay of the family's book, with Python's exact fractions.
import test_tabs { css, open_tab, wait }

with test_tabs

const totals = css("#estate-balance dd")
const sentence = css(".entry .sentence")

test "the page opens at the end of the book, with liters that add up" {
  tab = open_tab("/")
  expect tab.texts(totals) == ["83,820 L", "64,589 L", "4,959 L", "14,272 L"]
  expect tab.texts(sentence) == ["Moved 200 L from Tank 6 into Old Cask"]
  expect tab.is_disabled("Next entry")
}

test "a replay starts from the first pressing, and can be paused and stepped" {
  tab = open_tab("/")
  tab.click("Replay")
  expect tab.texts(totals) == ["1,480 L", "0 L", "0 L", "1,480 L"]
  expect tab.texts(css(".entry > *")) == [
    "Sep 7, 2021",
    "Pressed 1,480 L from North Slope into Tank 3",
    "The first harvest in this book.",
  ]
  wait(700ms)
  tab.click("Pause")
  wait(5s)
  expect tab.texts(sentence) == ["Pressed 3,150 L from River Flat into Tank 2"]
  tab.click("Previous entry")
  expect tab.texts(totals) == ["2,200 L", "0 L", "0 L", "2,200 L"]
}

test "the slider interrupts a replay" {
  tab = open_tab("/")
  tab.click("Replay")
  tab.type("Entry in the book", "8")
  wait(5s)
  expect tab.texts(sentence) == ["Lost 70 L from Tank 3 to lees"]
  expect tab.texts(totals) == ["14,580 L", "0 L", "70 L", "14,510 L"]
}

test "a replay stops by itself at the end" {
  tab = open_tab("/")
  tab.type("Entry in the book", "308")
  tab.click("Play")
  wait(5s)
  expect tab.is_visible("Replay") and tab.value("Entry in the book") == "311"
}

test "the page fits a phone, where a tap brings the details into sight" {
  set_time_limit(120s)
  tab = open_tab("/")
  tab.resize(360, 740)
  expect not tab.overflows_horizontally(css("html"))
  tab.click(css(".field[aria-label='Windmill']"))
  wait(1s)
  expect 0.0 <= tab.bounding_box(css("#inspector h2")).y < 100.0
  expect not tab.overflows_horizontally(css("html"))
}

test "no run of clicks, keys and reloads breaks the page" {
  set_time_limit(5m)
  open_tab("/").run_random_steps(60)
}

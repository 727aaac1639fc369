// The family's figures here are the plain model's (see agreement.tests).
import test_tabs { css, open_tab, wait }
import ../page_helpers { timeline_sentence, totals }

with test_tabs

test "a replay starts from the first pressing, and can be paused and stepped" {
  tab = open_tab("/")
  tab.click("Replay")
  expect tab.texts(totals) == ["1,480 L", "0 L", "0 L", "1,480 L"]
  expect tab.texts(css(".entry > *")) == [
    "Sep 7, 2021",
    "Pressed 1,480 L from North Slope into Tank 3",
    "The first harvest in this book.",
  ]
  wait(700ms)
  tab.click("Pause")
  wait(5s)
  expect tab.texts(timeline_sentence) == ["Pressed 3,150 L from River Flat into Tank 2"]
  tab.click("Previous entry")
  expect tab.texts(totals) == ["2,200 L", "0 L", "0 L", "2,200 L"]
}

test "the slider interrupts a replay" {
  tab = open_tab("/")
  tab.click("Replay")
  tab.type("Entry in the book", "8")
  wait(5s)
  expect tab.texts(timeline_sentence) == ["Lost 70 L from Tank 3 to lees"]
  expect tab.texts(totals) == ["14,580 L", "0 L", "70 L", "14,510 L"]
}

test "a replay stops by itself at the end" {
  tab = open_tab("/")
  tab.type("Entry in the book", "308")
  tab.click("Play")
  wait(5s)
  expect tab.is_visible("Replay") and tab.value("Entry in the book") == "311"
}

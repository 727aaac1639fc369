// The family's figures here are the plain model's (see agreement.tests).
import test_tabs { css, open_tab }

with test_tabs

test "the plots are ranked by their profit a hectare" {
  tab = open_tab("/")
  expect tab.texts(css("#league .row-link")).join(", ")
    == "Chapel Hill, Old Vines, North Slope, Long Field, River Flat, Windmill, Almond Grove, Stone Terrace"
  expect tab.texts(css("#league tbody tr:last-child > *"))
    == ["Stone Terrace", "4,146 L", "€8.91", "€36,933", "€67,305", "−€30,372", "−€75,930"]
  expect tab.texts(css("#league thead th"))
    == ["Plot", "Bottled", "A liter earns", "Earned", "Cost to grow", "Profit", "Profit a hectare"]
  expect tab.texts(css("#league .amount")) == [
    "+€287,654", "+€130,967", "+€115,634", "+€70,431", "+€36,150", "+€29,405", "−€22,253",
    "−€75,930",
  ]
}

test "a column sorts by its numbers, and a row puts its plot in focus" {
  tab = open_tab("/")
  tab.click("Earned")
  expect tab.texts(css("#league .row-link"))[..2] == ["Almond Grove", "Stone Terrace"]
  tab.click(css("#league .row-link", text: "Windmill"))
  expect tab.texts(css("#inspector h2")) == ["Windmill"]
}

test "before any bottling, no plot has a price for a liter" {
  tab = open_tab("/")
  tab.type("Entry in the book", "0")
  expect tab.texts(css("#league tbody tr:first-child > *"))[1..]
    == ["0 L", "–", "€0", "€0", "€0", "€0"]
}

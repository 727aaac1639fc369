import test_tabs { css, open_tab }
import ../page_helpers { wine_verdicts }

with test_tabs

// This wine is 1,305 L of Viognier and 231 L of Roussanne.
test "clicking a wine reshapes the charts to it, and a near miss is still a miss" {
  tab = open_tab("/")
  tab.click("Viognier 2023")
  expect tab.texts(css("#inspector hgroup p"))
    == ["Mar 25, 2024 · 2,048 bottles at €12.50 · €25,600"]
  expect tab.texts(css("#by-plot .bar:not(.absent) small")) == ["1,305 L", "231 L"]
  expect tab.texts(css("#by-grape b")) == ["–", "–", "–", "–", "84.96%", "15.0%"]
  expect tab.texts(css("#by-year b")) == ["–", "–", "100.00%", "–", "–", "–"]
  expect tab.texts(wine_verdicts) == ["Viognier 84.96% misses 85%", "2023 100.00% meets 90%"]
  expect tab.count(css("#checks small")) == 1
  tab.click("Viognier 2024")
  expect tab.texts(wine_verdicts) == ["Viognier 85.00% meets 85%", "2024 100.00% meets 90%"]
  expect tab.count(css("#checks small")) == 0
}

test "topping up can cost a wine its plot's name" {
  tab = open_tab("/")
  tab.click("Chapel Hill 2022")
  expect tab.texts(wine_verdicts)
    == ["Chapel Hill 94.75% misses 95%", "Syrah 94.75% meets 85%", "2022 96.21% meets 90%"]
  tab.click("Perpetual, bottled 2025")
  expect tab.is_visible("Its label names no plot, grape or year, so no threshold applies.")
}

test "the wines that miss a threshold stand out, once they've been bottled" {
  tab = open_tab("/")
  expect tab.texts(css("#rack-summary")) == ["5 of 29 miss a labeling threshold"]
  expect tab.count(css(".bottle.misses")) == 5
  for title in [
    "Chapel Hill 2022", "Viognier 2023", "Old Vines 2023", "Rosé 2024", "Family Red 2024",
  ] {
    expect tab.attribute(title, "class")?.contains("misses") == true
  }

  tab.type("Entry in the book", "0")
  expect tab.texts(css("#rack-summary")) == ["Nothing has been bottled yet"]
  expect tab.count(css(".bottle.misses")) == 0
  tab.click("Rosé 2021")
  expect tab.texts(css("#inspector hgroup p"))
    == ["To be bottled on Mar 11, 2022 · 4,700 bottles at €5.00"]
}

test "a bottle's stripes are its plots' shares" {
  tab = open_tab("/")
  stripe = css("[aria-label='Viognier 2024'] .layer:not(.dim)[fill='#8fab55']")
  expect (tab.attribute(stripe, "y"), tab.attribute(stripe, "height"))
    == (some("-60.00"), some("9.00"))
}

test "a wine counts from the very entry that bottles it" {
  tab = open_tab("/")
  tab.click("Viognier 2023")
  tab.click("Mar 25, 2024")
  expect tab.texts(css("#rack-summary")) == ["2 of 13 miss a labeling threshold"]
  expect tab.count(css(".bottle.misses")) == 2
  tab.click("Previous entry")
  expect tab.texts(css("#rack-summary")) == ["1 of 12 misses a labeling threshold"]
  expect tab.count(css(".bottle.misses")) == 1
}

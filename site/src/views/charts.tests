import test_tabs { css, open_tab }
import ../page_helpers { wine_verdicts }

with test_tabs

// The first three entries press 1,480 L of Viognier, 720 L of Roussanne and 3,150 L of Cinsault.
test "the charts show all that has been pressed so far" {
  tab = open_tab("/")
  tab.type("Entry in the book", "2")
  expect tab.texts(css("#by-plot b")) == ["–", "–", "–", "–", "–", "58.9%", "27.7%", "13.5%"]
  expect tab.texts(css("#by-plot .bar:not(.absent) small")) == ["3,150 L", "1,480 L", "720 L"]
  expect tab.texts(css("#by-grape b")) == ["–", "–", "–", "58.9%", "27.7%", "13.5%"]
  expect tab.texts(css("#by-grape text")) == ["5,350 L"]
  expect tab.texts(css("#by-year b")) == ["100%", "–", "–", "–", "–", "–"]
}

test "the marks are drawn to the size of their shares" {
  tab = open_tab("/")
  tab.type("Entry in the book", "2")
  expect tab.attribute(css("[aria-label='North Slope: 27.7%'] i"), "style")?.contains("width: 47%")
    == true
  viognier = css("#by-grape circle[stroke='#e6b735']")
  expect tab.attribute(viognier, "stroke-dasharray") == "27.66 100"
  expect tab.attribute(viognier, "stroke-dashoffset") == "-58.88"
}

test "clicking a grape narrows the charts to it, until Escape or a second click" {
  tab = open_tab("/")
  tab.click("Syrah: 17.0%")
  expect tab.texts(css("#by-plot .bar:not(.absent) small")) == ["8,980 L", "5,290 L"]
  tab.press("escape")
  expect tab.texts(css("#inspector h2")) == ["The whole estate"]
  tab.click("2024: 13.2%")
  expect tab.texts(css("#by-grape text")) == ["11,100 L"]
  tab.click("2024: 100%")
  expect tab.texts(css("#by-grape text")) == ["83,820 L"]
}

test "whatever has a verdict of its own is given that verdict's figure" {
  tab = open_tab("/")
  tab.click("Viognier 2023")
  expect tab.texts(wine_verdicts)[0] == "Viognier 84.96% misses 85%"
  expect tab.texts(css("#by-grape b")) == ["–", "–", "–", "–", "84.96%", "15.0%"]
  expect tab.is_visible("Viognier: 84.96%") and tab.is_visible("2023: 100.00%")

  // The label names the grape, and not its only plot.
  expect tab.is_visible("North Slope: 85.0%")

  tab.click("Chapel Hill 2022")
  expect tab.texts(wine_verdicts)[0] == "Chapel Hill 94.75% misses 95%"
  expect tab.texts(css("#by-plot b"))[0] == "94.75%"
  expect tab.texts(css("#map .figure"))[0] == "94.75%"
}

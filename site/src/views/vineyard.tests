import test_tabs { css, open_tab }
import ../page_helpers { click_plot, money }

with test_tabs

const signs = css("#map .figure")

// These figures are the plain model's (see agreement.tests).
test "each plot is marked with its profit" {
  tab = open_tab("/")
  expect tab.texts(signs) == [
    "+€143,827", "−€30,372", "+€78,580", "+€70,431", "+€11,762", "+€25,305", "+€57,817", "−€6,676",
  ]
  expect tab.texts(css("#map .loss")) == ["−€30,372", "−€6,676"]
}

test "a wine lights up the plots that it came from" {
  tab = open_tab("/")
  tab.click("Viognier 2024")
  expect tab.texts(signs) == ["–", "–", "–", "–", "–", "–", "85.0%", "15.0%"]
  expect tab.count(css("#map .faded")) == 6
}

test "a plot, chosen by a click or a key, dims the wines that have none of it" {
  tab = open_tab("/")
  click_plot(tab, "Stone Terrace")
  expect tab.texts(money) == ["€36,933", "€67,305", "−€30,372"]

  // It's in five Family Reds and one Rosé.
  expect tab.count(css(".bottle:not(.unrelated)")) == 6
  tab.press_in(css(".field[aria-label='North Slope']"), "space")
  expect tab.count(css(".bottle:not(.unrelated)")) == 5
  tab.press("enter")
  expect tab.count(css(".bottle:not(.unrelated)")) == 29
}

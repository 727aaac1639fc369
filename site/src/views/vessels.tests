import test_tabs { css, open_tab }

with test_tabs

const amounts = css("#cellar .amount")

// These figures are the plain model's (see agreement.tests).
test "each vessel says how much it holds" {
  tab = open_tab("/")
  expect tab.texts(amounts).join("|")
    == "4,874 L|2,928 L|1,440 L|empty|empty|669 L|662 L|600 L|600 L|600 L|600 L|999 L|300 L"
}

// By the seventh entry, Tank 1 has 930 L of Stone Terrace and 4,350 L of Long Field.
test "a vessel's charts and its drawing follow the replay" {
  tab = open_tab("/")
  tab.click(css(".vessel[aria-label='Tank 1']"))
  tab.type("Entry in the book", "6")
  expect tab.texts(css("#inspector hgroup p")) == ["5,280 L of 8,000 L on Oct 9, 2021"]
  expect tab.texts(css("#by-grape b")) == ["17.6%", "82.4%", "–", "–", "–", "–"]
  long_field = css("[aria-label='Tank 1'] .layer:not(.dim)[fill='#e0693f']")
  expect tab.attribute(long_field, "y") == "-92.40"
  tab.type("Entry in the book", "0")
  expect tab.has_text(css("#inspector"), "It's empty.")
  expect tab.texts(css("#by-grape text")) == ["0 L"]
}

test "with a plot chosen, each vessel counts just that plot's juice" {
  tab = open_tab("/")
  tab.type("Entry in the book", "6")
  tab.click(css(".field[aria-label='Stone Terrace']"))
  expect tab.texts(amounts)[..3] == ["930 L", "–", "–"]
  long_field = css("[aria-label='Tank 1'] .layer:not(.dim)[fill='#e0693f']")
  expect tab.attribute(long_field, "height") == "0.00"
}

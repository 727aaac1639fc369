// The family's figures here are the plain model's (see agreement.tests).
import test_tabs { css, open_tab }
import ../page_helpers { money }

with test_tabs

test "the first screen says which plots don't pay their way" {
  tab = open_tab("/")
  expect tab.texts(money) == ["€890,927", "€540,254", "+€350,673"]
  expect tab.texts(css("#earnings dt")) == ["Earned", "Cost to grow", "Profit"]
  expect tab.texts(css("#finding"))
    == ["So far, Stone Terrace and Almond Grove don't pay their way."]
  tab.type("Entry in the book", "0")
  expect tab.texts(money) == ["€0", "€0", "€0"]
  expect tab.texts(css("#finding")) == ["No wine has been bottled yet, so nothing has been earned."]
}

// It has 3,340.4 L bottled and 662.4 L in the cellar, so one of them has to round up.
test "a plot shows what it earned, and where every liter went" {
  tab = open_tab("/")
  tab.click("Almond Grove: 5.0%")
  expect tab.texts(money) == ["€33,468", "€40,144", "−€6,676"]
  expect tab.texts(css("#earnings dt")) == ["Earned", "Cost to grow", "Loss"]
  expect tab.texts(css("#origin-balance dd")) == ["4,170 L", "3,341 L", "167 L", "662 L"]
  expect tab.texts(css(".line:not(.part) .name")) == ["Rosé", "Viognier", "Lost", "In the cellar"]
  expect tab.texts(css(".line:not(.part) small")) == ["2,310 L", "1,031 L", "167 L", "662 L"]
}

// 231 L is 308 bottles' worth, at €12.50.
test "a wine opens into its vintages, and each leads to that bottling" {
  tab = open_tab("/")
  tab.click("Almond Grove: 5.0%")
  tab.click(css("summary .name", text: "Viognier"))
  expect tab.texts(css("details[open] .part small"))
    == ["190 L", "170 L", "231 L", "240 L", "200 L"]
  expect tab.texts(css("details[open] .part b"))[2] == "€3,850"
  tab.click(css(".part .name", text: "Viognier 2023"))
  expect tab.texts(css("#inspector h2")) == ["Viognier 2023"]
}

test "a plot that hasn't been harvested yet says so" {
  tab = open_tab("/")
  tab.type("Entry in the book", "0")
  tab.click("Windmill: –")
  expect tab.is_visible("None of it has been pressed yet.")
}

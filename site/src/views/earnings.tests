// The family's figures here are the plain model's (see agreement.tests).
import test_tabs { BrowserTab, css, open_tab }
import ../drawn_books
import ../history { verdier_book }
import ../model
import ../page_helpers { attribute_of, click_plot, money, open_book_of, totals }
import ../samples { frost, hail_book }

with test_tabs

test "the first screen says which plots don't pay their way" {
  tab = open_tab("/")
  expect tab.texts(money) == ["€890,927", "€540,254", "+€350,673"]
  expect tab.texts(css("#earnings dt")) == ["Earned", "Cost to grow", "Profit"]
  expect tab.texts(css("#finding"))
    == ["So far, Stone Terrace and Almond Grove don't pay their way."]
  tab.type("Entry in the book", "0")
  expect tab.texts(money) == ["€0", "€0", "€0"]
  expect tab.texts(css("#finding")) == ["No wine has been bottled yet, so nothing has been earned."]
}

// It has 3,340.4 L bottled and 662.4 L in the cellar, so one of them has to round up.
test "a plot shows what it earned, and where every liter went" {
  tab = open_tab("/")
  tab.click("Almond Grove: 5.0%")
  expect tab.texts(money) == ["€33,468", "€40,144", "−€6,676"]
  expect tab.texts(css("#earnings dt")) == ["Earned", "Cost to grow", "Loss"]
  expect tab.texts(css("#origin-balance dd")) == ["4,170 L", "3,341 L", "167 L", "662 L"]
  expect tab.texts(css(".line:not(.part) .name")) == ["Rosé", "Viognier", "Lost", "In the cellar"]
  expect tab.texts(css(".line:not(.part) small")) == ["2,310 L", "1,031 L", "167 L", "662 L"]
}

// 231 L is 308 bottles' worth, at €12.50.
test "a wine opens into its vintages, and each leads to that bottling" {
  tab = open_tab("/")
  tab.click("Almond Grove: 5.0%")
  tab.click(css("summary .name", text: "Viognier"))
  expect tab.texts(css("details[open] .part small"))
    == ["190 L", "170 L", "231 L", "240 L", "200 L"]
  expect tab.texts(css("details[open] .part b"))[2] == "€3,850"
  tab.click(css(".part .name", text: "Viognier 2023"))
  expect tab.texts(css("#inspector h2")) == ["Viognier 2023"]
}

test "a plot that hasn't been harvested yet says so" {
  tab = open_tab("/")
  tab.type("Entry in the book", "0")
  tab.click("Windmill: –")
  expect tab.is_visible("None of it has been pressed yet.")
}

// A third of the 0.6 L is lost, and the balance shows 1 L as pressed and in the cellar.
test "a small harvest's bars are its true shares, and not its rounded liters" {
  tab = open_book_of("""
    2024-09-01 press 0.6 L from Windmill into Keg costing 0
    2024-09-02 lose 0.2 L from Keg to lees
    """)
  tab.click("Windmill: 100%")
  expect attribute_of(tab, "#destinations .in-cellar i", "style") == "width: 66.7%;"
  expect attribute_of(tab, "#destinations .lost summary i", "style") == "width: 33.3%;"
}

fn bar_length(tab: BrowserTab, line: Str) -> F64 {
  style = attribute_of(tab, "#destinations > {line} .rail i", "style")
  style.replace("width: ", "").replace("%;", "").to_float() else panic("{style} isn't a width")
}

test "the bars of where a drawn book's juice went are the model's shares" {
  set_time_limit(120s)
  turns = drawn_books.draw(each(1, 2, 3), 20)
  winery = turns[turns.size - 1].winery
  tab = open_book_of(turns.map(it => it.line).join("\n"))
  for (plot, _) in model.grapes {
    pressed = winery.pressed.milliliters_of(plot).to_float()
    if pressed == 0.0 { continue }
    click_plot(tab, plot)
    wines = tab.count(css("#destinations > details:not(.lost)"))
    var bottled = 0.0
    for wine in 1..=wines {
      bottled += bar_length(tab, "details:nth-of-type({wine}) > summary")
    }

    // Each bar is drawn to the nearest tenth of a percent.
    for (length, bars, liquid) in [
      (bottled, wines, winery.bottled),
      (bar_length(tab, ".lost > summary"), 1, winery.lost),
      (bar_length(tab, ".in-cellar"), 1, winery.in_cellar()),
    ] {
      share = 100.0 * liquid.milliliters_of(plot).to_float() / pressed
      expect (length - share).abs() <= 0.05 * F64(bars) + 1e-9
    }
  }
}

test "a write-off is a cost of its plot, its grape and the estate, from its entry on" {
  set_time_limit(120s)
  tab = open_book_of(verdier_book + frost)
  expect tab.texts(money) == ["€890,927", "€556,154", "+€334,773"]
  expect tab.texts(totals) == ["83,820 L", "64,589 L", "4,959 L", "14,272 L"]
  tab.click(css("#by-grape .name", text: "Cinsault"))
  expect tab.texts(money) == ["€96,541", "€87,136", "+€9,405"]
  click_plot(tab, "River Flat")
  expect tab.texts(money) == ["€96,541", "€87,136", "+€9,405"]
  tab.click("Previous entry")
  expect tab.texts(money) == ["€96,541", "€71,236", "+€25,305"]
}

test "a year that has only a write-off can be chosen, and shows 0 L and its loss" {
  set_time_limit(120s)
  tab = open_book_of(verdier_book + frost)
  tab.click("2027: –")
  expect tab.texts(css("#origin-balance dd")) == ["0 L", "0 L", "0 L", "0 L"]
  expect tab.texts(money) == ["€0", "€15,900", "−€15,900"]
  expect tab.texts(css("#earnings dt"))[2] == "Loss"
  expect tab.texts(css(".entry > *"))
    == ["Sep 20, 2027", "Wrote off €15,900 on River Flat", "Frost."]
  expect tab.texts(css("#entries .sentence")) == ["Wrote off €15,900 on River Flat"]
  expect tab.count(css(".hose")) == 0
  tab.click("Previous entry")
  expect tab.is_visible("None of it has been pressed yet.") and tab.count(css(".hose")) == 1
}

test "a write-off isn't spread over what its plot presses that year" {
  set_time_limit(120s)
  tab = open_book_of(hail_book)
  tab.type("Entry in the book", "0")
  expect tab.texts(css("#league tbody tr:last-child > *"))
    == ["Windmill", "0 L", "–", "€0", "€1,000", "−€1,000", "−€2,500"]
  for name in ["Mourvèdre: –", "Windmill: –"] {
    tab.click(name)
    expect tab.texts(money) == ["€0", "€1,000", "−€1,000"]
    expect tab.texts(css("#origin-balance dd"))[0] == "0 L"
  }

  tab.click("Next entry")
  expect tab.texts(money) == ["€0", "€1,000", "−€1,000"]
  tab.click("Next entry")
  expect tab.texts(money) == ["€8,000", "€2,500", "+€5,500"]
}

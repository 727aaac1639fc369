import big { Nat }
import test_tabs { BrowserTab, css, open_tab, role }
import ./estate { Harvest, Plot, Vessel }
import ./mixture { nat }
import ./page_helpers {
  click_plot, has_steps, held_in, money, open_book_of, timeline_sentence, totals,
}
import ./samples { measured_book, pressing }

test "amounts are measured against the cellar as it is at the time" {
  steps = replay("""
    {pressing}
    2024-09-02 press 400 L from Old Vines into Tank 1 costing €1
    2024-10-01 lose 2.5% from Tank 1, Tank 2 to lees
    2024-10-02 move 100 L from Tank 1 into Keg
    2024-10-03 top up Keg, Keg from Tank 1
    2024-10-04 lose 0.4 L from Keg to evaporation
    2024-10-05 bottle all from Keg as "Red" at €10
    """)
  expect steps.map(it => it.moved().wine.volume)
    == [200_000, 400_000, 15_000, 100_000, 200_000, 400, 299_250, 350]
}

fn volumes_for(amount: Str) -> List<Int> {
  steps = replay("{pressing}2024-09-02 bottle {amount} from Tank 1 as \"Red\" at €10")
  steps[1..].map(it => it.moved().wine.volume)
}

test "a bottling is rounded down to whole bottles, and only `all` loses the dregs" {
  expect volumes_for("100 L") == [133 * 750] and volumes_for("50%") == [133 * 750]
  expect volumes_for("0.75 L") == [750] and volumes_for("1.499 L") == [750]
  expect volumes_for("100%") == [266 * 750] and volumes_for("all") == [266 * 750, 500]
}

test "a measurement loses what it doesn't find, and has no step if it agrees with the book" {
  steps = replay("""
    {pressing}
    2024-10-01 measure 200 L in Tank 1
    2024-10-02 measure 199.999 L in Tank 1, Tank 1
    2024-10-03 measure 0 L in Keg, Tank 1 after spillage
    """)
  expect steps.map(it => (it.moved().wine.volume, it.after.held(:tank_1)))
    == [(200_000, 200_000), (1, 199_999), (199_999, 0)]
}

// These figures are the plain model's (see agreement.tests).
test "the family's book ends with the right totals" {
  steps = replay(verdier_book)
  last = steps[steps.size - 1].after
  expect steps.size == 312
  expect (last.pressed, last.bottled, last.lost) == (83_820_000, 64_589_250, 4_959_074)
  expect last.in_vessels() == 14_271_676
}

// Adds volume × part / whole to a fraction.
fn plus(sum: (Nat, Nat), wine: Wine, harvest: Harvest) -> (Nat, Nat) {
  part = wine.mixture.parts.get(harvest) else return sum
  added = part.mul(nat(wine.volume))
  (sum.0.mul(wine.mixture.whole).add(added.mul(sum.1)), sum.1.mul(wine.mixture.whole))
}

test "every harvest that the family pressed is exactly accounted for" {
  steps = replay(verdier_book)
  for pressed in steps {
    :press(harvest, _) = pressed.moved().from else continue
    var sum = (Nat.zero(), nat(1))
    for step in steps {
      if step.moved().to is not :vessel(_) { sum = plus(sum, step.moved().wine, harvest) }
    }

    for _, wine in steps[steps.size - 1].after.wines { sum = plus(sum, wine, harvest) }
    expect sum.0 == sum.1.mul(nat(pressed.moved().wine.volume))
  }
}

test "each year that has a pressing or a write-off is a harvest year, once and in order" {
  steps = replay("""
    {verdier_book}
    2027-01-01 lose 1% from Keg to lees
    2028-09-01 write off €0 on Windmill
    9999-08-01 write off €1 on Windmill
    9999-09-01 press 1 L from Windmill into Tank 4 costing 1
    """)
  expect harvest_years(steps) == [2021, 2022, 2023, 2024, 2025, 2026, 2028, 9999]
}

// The rest of these tests follow a measurement through the page. The expected figures came from the
// owner, and not from this code.

const barrels = "2027-02-14 measure 591.5 L in Barrel 1, Barrel 2\n"

test "each barrel in a list holds what was measured, and the rest has evaporated" with test_tabs {
  set_time_limit(120s)
  tab = open_book_of(verdier_book + barrels)
  expect has_steps(tab, 314)
  expect tab.texts(timeline_sentence)
    == ["Measured 591.5 L in Barrel 2, with 8.5 L lost to evaporation"]
  expect tab.texts(totals) == ["83,820 L", "64,589 L", "4,976 L", "14,255 L"]
  expect held_in(tab, "Barrel 1") == "591.5 L" and held_in(tab, "Barrel 2") == "591.5 L"
  click_plot(tab, "Chapel Hill")
  expect tab.texts(money)[..2] == ["€215,694", "€72,053"]
  for _ in 0..2 { tab.click("Previous entry") }
  expect tab.texts(money)[..2] == ["€215,694", "€71,867"] and held_in(tab, "Barrel 1") == "600 L"
}

test "a topping up makes good what a measurement found missing" with test_tabs {
  set_time_limit(120s)
  tab = open_book_of("{verdier_book}{barrels}2027-02-14 top up Barrel 1, Barrel 2 from Keg")
  expect held_in(tab, "Keg") == "283 L"
}

// What the page says of every plot, and of the two that are in Tank 1.
fn plot_figures(tab: BrowserTab) -> List<Text> {
  var figures = tab.texts(css("#league tbody tr > *"))
  for plot in ["Stone Terrace", "Long Field"] {
    click_plot(tab, plot)
    figures += tab.texts(css("#inspector")) + ["{tab.count(css("#journey .event .loss"))} losses"]
  }

  figures
}

test "a measurement after lees keeps the mixture, and counts as that loss would" with test_tabs {
  set_time_limit(120s)
  tab = open_book_of("{verdier_book}2027-03-01 measure 4800 L in Tank 1 after lees")
  expect tab.texts(timeline_sentence) == ["Measured 4,800 L in Tank 1, with 73.5 L lost to lees"]
  expect tab.texts(totals)[2..] == ["5,033 L", "14,198 L"]
  expect held_in(tab, "Tank 1") == "4,800 L"
  expect tab.texts(css("#by-grape b")) == ["17.2%", "82.8%", "–", "–", "–", "–"]

  measured = plot_figures(tab)
  tab.close()
  expect measured
    == plot_figures(open_book_of("{verdier_book}2027-03-01 lose 73.5 L from Tank 1 to lees"))
}

test "a reading of 0 L empties its vessel" with test_tabs {
  set_time_limit(120s)
  tab = open_book_of("{verdier_book}2027-03-01 measure 0 L in Keg after spillage")
  expect tab.texts(timeline_sentence) == ["Measured 0 L in Keg, with 300 L lost to spillage"]
  expect held_in(tab, "Keg") == "0 L"
}

test "a reading that agrees with the book changes nothing" with test_tabs {
  set_time_limit(120s)
  figures = css("#estate-balance, .dashboard, .timeline")
  before = open_tab("/").texts(figures)
  readings = "2027-03-01 measure 1440 L in Tank 3\n2027-03-01 measure 0 L in Tank 4"
  tab = open_book_of(verdier_book + readings)
  expect tab.is_visible("Edit your book") and tab.count(role(:alert)) == 0
  expect has_steps(tab, 312) and tab.texts(figures) == before
}

test "the difference is worked out afresh when an earlier line changes" with test_tabs {
  set_time_limit(120s)
  (pressed, lost) = each((1000, "100 L"), (1100, "200 L"))
  tab = open_book_of(measured_book(pressed))
  expect tab.texts(totals)[1..] == ["900 L", lost, "0 L"]
  click_plot(tab, "Windmill")
  expect tab.texts(css("#entries .sentence"))[1..] == [
    "Measured 900 L in Tank 6, with {lost} lost to lees",
    "Filled 1,200 bottles of Red from Tank 6",
  ]
  expect tab.texts(money) == ["€12,000", "€5,000", "+€7,000"]
}

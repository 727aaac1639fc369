import big { Nat }
import test_tabs { BrowserTab, css, open_tab, role }
import ./estate { Lot, Plot, Vessel }
import ./page_helpers {
  click_plot, has_steps, held_in, money, open_book_of, timeline_sentence, totals, use_book,
}
import ./samples { measured_book }

fn problem_with(text: Str) -> Text {
  _ = replay(text) catch problem { return "{problem.line}: {problem.reason}" }
  "It was replayed."
}

const pressing = "2024-09-01 press 200 L from Windmill into Tank 1 costing €1\n"

test "amounts are measured against the cellar as it is at the time" {
  steps = replay("""
    {pressing}
    2024-09-02 press 400 L from Old Vines into Tank 1 costing €1
    2024-10-01 lose 2.5% from Tank 1, Tank 2 to lees
    2024-10-02 move 100 L from Tank 1 into Keg
    2024-10-03 top up Keg, Keg from Tank 1
    2024-10-04 lose 0.4 L from Keg to evaporation
    2024-10-05 bottle all from Keg as "Red" at €10
    """)
  expect steps.map(it => it.moved().wine.volume)
    == [200_000, 400_000, 15_000, 100_000, 200_000, 400, 299_250, 350]
}

fn bottling_of(amount: Str) -> Text {
  "{pressing}2024-09-02 bottle {amount} from Tank 1 as \"Red\" at €10"
}

fn volumes_for(amount: Str) -> List<Int> {
  replay(bottling_of(amount))[1..].map(it => it.moved().wine.volume)
}

test "a bottling is rounded down to whole bottles, and only `all` loses the dregs" {
  expect volumes_for("100 L") == [133 * 750] and volumes_for("50%") == [133 * 750]
  expect volumes_for("0.75 L") == [750] and volumes_for("1.499 L") == [750]
  expect volumes_for("100%") == [266 * 750] and volumes_for("all") == [266 * 750, 500]
  expect problem_with(bottling_of("0.749 L")) == "2: There's too little wine there to do this."
}

test "an entry that couldn't have happened is refused" {
  expect problem_with("{pressing}2024-09-02 move 200.001 L from Tank 1 into Keg")
    == "2: Tank 1 only holds 200 L by then."
  expect problem_with("2024-09-02 press 301 L from Windmill into Keg costing 1")
    == "1: Keg only has room for 300 L."
  expect problem_with("{pressing}2024-09-02 move all from Tank 2 into Keg")
    == "2: There's too little wine there to do this."
  expect problem_with("# Nothing yet") == "1: A book needs at least one pressing or write-off."
}

test "a loss needs wine in one of its vessels as its line begins, however little it takes" {
  for losing in ["5% from Keg, Tank 1", "all from Tank 1, Tank 1, Keg"] {
    expect replay("{pressing}2024-09-02 lose {losing} to lees").size == 2
  }

  drop = pressing.replace("200 L", "0.001 L")
  expect replay("{drop}2024-09-02 lose 5% from Keg, Tank 1 to lees").size == 1

  emptying = "2024-09-02 lose all from Tank 1 to lees\n"
  expect problem_with(pressing + emptying + emptying)
    == "3: There's no wine to lose in Tank 1 by then."
  expect problem_with("2024-09-02 lose 1% from Keg, Tank 1, Keg to lees\n")
    == "1: There's no wine to lose in Tank 1 or Keg by then."

  // A loss in liters still has to find them in every vessel.
  expect problem_with("{pressing}2024-09-02 lose 1 L from Tank 1, Keg to lees")
    == "2: Keg only holds 0 L by then."
}

test "a measurement loses what it doesn't find, and has no step if it agrees with the book" {
  steps = replay("""
    {pressing}
    2024-10-01 measure 200 L in Tank 1
    2024-10-02 measure 199.999 L in Tank 1, Tank 1
    2024-10-03 measure 0 L in Keg, Tank 1 after spillage
    """)
  expect steps.map(it => (it.moved().wine.volume, it.after.held(:tank_1)))
    == [(200_000, 200_000), (1, 199_999), (199_999, 0)]
  expect problem_with("2024-10-01 measure 0 L in Keg")
    == "1: A book needs at least one pressing or write-off."
}

test "a reading above the book's figure is refused, however small or large the difference" {
  for liters in ["200.001", "8001", "9223372036854775.807"] {
    expect problem_with("{pressing}2024-09-02 measure {liters} L in Tank 1")
      == "2: Tank 1 only holds 200 L by then. A reading can't be more than that."
  }

  expect problem_with("{pressing}2024-09-02 measure 100 L in Tank 1, Keg")
    == "2: Keg only holds 0 L by then. A reading can't be more than that."
}

test "a book may be just as long as the limit" {
  drop = "2024-09-01 press 1 L from Windmill into Tank 1 costing €1\n"
  expect replay(drop.repeat(1000)).size == 1000
  expect problem_with(drop.repeat(1001)) == "1001: A book can have at most 1000 entries."

  // Each vessel that's measured counts, even if it agrees with the book.
  readings = "2024-09-01 measure 0 L in Tank 1, Keg"
  expect replay(drop.repeat(998) + readings).size == 999
  expect problem_with(drop.repeat(999) + readings) == "1000: A book can have at most 1000 entries."

  write_off = "2024-09-01 write off €1 on Windmill\n"
  expect replay(drop.repeat(999) + write_off).size == 1000
  expect problem_with(drop.repeat(1000) + write_off)
    == "1001: A book can have at most 1000 entries."
}

test "a book whose fractions would grow without end is refused" {
  var text = ""
  for year in 2000..2400 {
    text += "{year}-09-01 press 7.{year % 997} L from Windmill into Tank 1 costing 5\n"
  }

  expect problem_with(text).ends_with("By here, the blends are too tangled to follow exactly.")
}

// These figures are the plain model's (see agreement.tests).
test "the family's book ends with the right totals" {
  steps = replay(verdier_book)
  last = steps[steps.size - 1].after
  expect steps.size == 312
  expect (last.pressed, last.bottled, last.lost) == (83_820_000, 64_589_250, 4_959_074)
  expect last.in_vessels() == 14_271_676
}

// Adds volume × part / whole to a fraction.
fn plus(sum: (Nat, Nat), wine: Wine, lot: Lot) -> (Nat, Nat) {
  part = wine.mixture.parts.get(lot) else return sum
  added = part.mul(Nat.from_u64(u64(wine.volume)))
  (sum.0.mul(wine.mixture.whole).add(added.mul(sum.1)), sum.1.mul(wine.mixture.whole))
}

test "every lot that the family pressed is exactly accounted for" {
  steps = replay(verdier_book)
  for pressed in steps {
    :press(lot, _) = pressed.moved().from else continue
    var sum = (Nat.zero(), Nat.from_u64(1))
    for step in steps {
      if step.moved().to is not :vessel(_) { sum = plus(sum, step.moved().wine, lot) }
    }

    for _, wine in steps[steps.size - 1].after.wines { sum = plus(sum, wine, lot) }
    expect sum.0 == sum.1.mul(Nat.from_u64(u64(pressed.moved().wine.volume)))
  }
}

test "each year that has a pressing or a write-off is a harvest year, once and in order" {
  steps = replay("""
    {verdier_book}
    2027-01-01 lose 1% from Keg to lees
    2028-09-01 write off €0 on Windmill
    9999-08-01 write off €1 on Windmill
    9999-09-01 press 1 L from Windmill into Tank 4 costing 1
    """)
  expect harvest_years(steps) == [2021, 2022, 2023, 2024, 2025, 2026, 2028, 9999]
}

// The rest of these tests read a replay back from the page. The figures that they expect came from
// the owner, and not from this code.

test "a loss from nothing but empty vessels is refused at its line" with test_tabs {
  set_time_limit(120s)
  (loss, reason) = each(
    ("5% from Tank 4", "There's no wine to lose in Tank 4 by then."),
    ("all from Tank 4, Tank 5", "There's no wine to lose in Tank 4 or Tank 5 by then."),
    ("10 L from Tank 4", "Tank 4 only holds 0 L by then."),
  )
  tab = open_tab("/")
  use_book(tab, "{verdier_book}2027-03-01 lose {loss} to lees")
  expect tab.texts(role(:alert)) == ["Line 194: {reason}"]
  expect tab.stored(:local, "book") is none
}

test "a loss passes over an empty vessel if another in its list holds wine" with test_tabs {
  set_time_limit(120s)
  tab = open_book_of("{verdier_book}2027-03-01 lose 5% from Tank 3, Tank 4 to lees")
  expect has_steps(tab, 313) and tab.texts(totals)[2] == "5,031 L"
  expect held_in(tab, "Tank 3") == "1,368 L"
}

test "a measurement, a topping up and a bottling's dregs may still come to nothing" with test_tabs {
  set_time_limit(120s)
  (sentence, steps, bottled) = each(
    ("measure 0 L in Tank 4", 312, "64,589 L"),
    ("top up Barrel 1 from Keg", 312, "64,589 L"),
    (`bottle all from Barrel 1 as "Red" at €10`, 313, "65,189 L"),
  )
  tab = open_book_of("{verdier_book}2027-03-01 {sentence}")
  expect tab.count(role(:alert)) == 0 and tab.is_visible("Edit your book")
  expect has_steps(tab, steps) and tab.texts(totals)[1] == bottled
}

test "a full barrel needs nothing from an empty tank, but no other entry can draw on one"
    with test_tabs {
  set_time_limit(120s)
  tab = open_tab("/")
  use_book(tab, "{verdier_book}2027-03-01 top up Barrel 1 from Tank 4")
  expect tab.count(css("dialog")) == 0 and tab.is_visible("Edit your book") and has_steps(tab, 312)

  too_little = "There's too little wine there to do this."
  for (sentence, reason) in [
    ("top up Tank 5 from Tank 4", "Tank 4 only holds 0 L by then."),
    ("move 5% from Tank 3, Tank 4 into Tank 5", too_little),
    (`bottle all from Tank 4 as "Red" at €10`, too_little),
  ] {
    use_book(tab, "{verdier_book}2027-03-01 {sentence}")
    expect tab.texts(role(:alert)) == ["Line 194: {reason}"]
    tab.click("Cancel")
  }
}

test "vessels that one line has emptied can be measured on the next, but lose no more"
    with test_tabs {
  set_time_limit(120s)
  emptied = "{verdier_book}2027-03-01 lose all from Tank 4, Keg to spillage\n"
  tab = open_tab("/")
  use_book(tab, "{emptied}2027-03-01 measure 0 L in Keg, Tank 4 after lees")
  expect has_steps(tab, 313) and tab.texts(totals)[2] == "5,259 L"
  expect tab.texts(timeline_sentence) == ["Lost 300 L from Keg to spillage"]
  use_book(tab, "{emptied}2027-03-01 lose 1% from Keg, Tank 4 to lees")
  expect tab.texts(role(:alert)) == ["Line 195: There's no wine to lose in Tank 4 or Keg by then."]
}

const barrels = "2027-02-14 measure 591.5 L in Barrel 1, Barrel 2\n"

test "each barrel in a list holds what was measured, and the rest has evaporated" with test_tabs {
  set_time_limit(120s)
  tab = open_book_of(verdier_book + barrels)
  expect has_steps(tab, 314)
  expect tab.texts(timeline_sentence)
    == ["Measured 591.5 L in Barrel 2, with 8.5 L lost to evaporation"]
  expect tab.texts(totals) == ["83,820 L", "64,589 L", "4,976 L", "14,255 L"]
  expect held_in(tab, "Barrel 1") == "591.5 L" and held_in(tab, "Barrel 2") == "591.5 L"
  click_plot(tab, "Chapel Hill")
  expect tab.texts(money)[..2] == ["€215,694", "€72,053"]
  for _ in 0..2 { tab.click("Previous entry") }
  expect tab.texts(money)[..2] == ["€215,694", "€71,867"] and held_in(tab, "Barrel 1") == "600 L"
}

test "a topping up makes good what a measurement found missing" with test_tabs {
  set_time_limit(120s)
  tab = open_book_of("{verdier_book}{barrels}2027-02-14 top up Barrel 1, Barrel 2 from Keg")
  expect held_in(tab, "Keg") == "283 L"
}

// What the page says of every plot, and of the two that are in Tank 1.
fn plot_figures(tab: BrowserTab) -> List<Text> {
  var figures = tab.texts(css("#league tbody tr > *"))
  for plot in ["Stone Terrace", "Long Field"] {
    click_plot(tab, plot)
    figures += tab.texts(css("#inspector")) + ["{tab.count(css("#journey .event .loss"))} losses"]
  }

  figures
}

test "a measurement after lees keeps the mixture, and counts as that loss would" with test_tabs {
  set_time_limit(120s)
  tab = open_book_of("{verdier_book}2027-03-01 measure 4800 L in Tank 1 after lees")
  expect tab.texts(timeline_sentence) == ["Measured 4,800 L in Tank 1, with 73.5 L lost to lees"]
  expect tab.texts(totals)[2..] == ["5,033 L", "14,198 L"]
  expect held_in(tab, "Tank 1") == "4,800 L"
  expect tab.texts(css("#by-grape b")) == ["17.2%", "82.8%", "–", "–", "–", "–"]

  measured = plot_figures(tab)
  tab.close()
  expect measured
    == plot_figures(open_book_of("{verdier_book}2027-03-01 lose 73.5 L from Tank 1 to lees"))
}

test "a reading of 0 L empties its vessel" with test_tabs {
  set_time_limit(120s)
  tab = open_book_of("{verdier_book}2027-03-01 measure 0 L in Keg after spillage")
  expect tab.texts(timeline_sentence) == ["Measured 0 L in Keg, with 300 L lost to spillage"]
  expect held_in(tab, "Keg") == "0 L"
}

test "a reading that agrees with the book changes nothing" with test_tabs {
  set_time_limit(120s)
  figures = css("#estate-balance, .dashboard, .timeline")
  before = open_tab("/").texts(figures)
  readings = "2027-03-01 measure 1440 L in Tank 3\n2027-03-01 measure 0 L in Tank 4"
  tab = open_book_of(verdier_book + readings)
  expect tab.is_visible("Edit your book") and tab.count(role(:alert)) == 0
  expect has_steps(tab, 312) and tab.texts(figures) == before
}

test "the difference is worked out afresh when an earlier line changes" with test_tabs {
  set_time_limit(120s)
  (pressed, lost) = each((1000, "100 L"), (1100, "200 L"))
  tab = open_book_of(measured_book(pressed))
  expect tab.texts(totals)[1..] == ["900 L", lost, "0 L"]
  click_plot(tab, "Windmill")
  expect tab.texts(css("#entries .sentence"))[1..] == [
    "Measured 900 L in Tank 6, with {lost} lost to lees",
    "Filled 1,200 bottles of Red from Tank 6",
  ]
  expect tab.texts(money) == ["€12,000", "€5,000", "+€7,000"]
}

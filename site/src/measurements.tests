// A measured volume, from its entry in the book to the figures on the page. The figures are the
// owner's, from the ticket that asked for it.
import test_tabs { BrowserTab, css, open_tab, role }
import ./history { verdier_book }
import ./page_helpers {
  click_plot, has_steps, held_in, money, open_book_of, timeline_sentence, totals, write_draft,
}

with test_tabs

const barrels = "2027-02-14 measure 591.5 L in Barrel 1, Barrel 2\n"

test "each barrel in a list holds what was measured, and the rest has evaporated" {
  set_time_limit(120s)
  tab = open_book_of(verdier_book + barrels)
  expect has_steps(tab, 314)
  expect tab.texts(timeline_sentence)
    == ["Measured 591.5 L in Barrel 2, with 8.5 L lost to evaporation"]
  expect tab.texts(totals) == ["83,820 L", "64,589 L", "4,976 L", "14,255 L"]
  expect held_in(tab, "Barrel 1") == "591.5 L" and held_in(tab, "Barrel 2") == "591.5 L"
  click_plot(tab, "Chapel Hill")
  expect tab.texts(money)[..2] == ["€215,694", "€72,053"]
  for _ in 0..2 { tab.click("Previous entry") }
  expect tab.texts(money)[..2] == ["€215,694", "€71,867"] and held_in(tab, "Barrel 1") == "600 L"
}

test "a topping up makes good what a measurement found missing" {
  set_time_limit(120s)
  tab = open_book_of("{verdier_book}{barrels}2027-02-14 top up Barrel 1, Barrel 2 from Keg")
  expect held_in(tab, "Keg") == "283 L"
}

// What the page says of every plot, and of the two that are in Tank 1.
fn plot_figures(tab: BrowserTab) -> List<Text> {
  var figures = tab.texts(css("#league tbody tr > *"))
  for plot in ["Stone Terrace", "Long Field"] {
    click_plot(tab, plot)
    figures += tab.texts(css("#inspector")) + ["{tab.count(css("#journey .event .loss"))} losses"]
  }

  figures
}

test "a measurement after lees keeps the mixture, and counts as that loss would" {
  set_time_limit(120s)
  tab = open_book_of("{verdier_book}2027-03-01 measure 4800 L in Tank 1 after lees")
  expect tab.texts(timeline_sentence) == ["Measured 4,800 L in Tank 1, with 73.5 L lost to lees"]
  expect tab.texts(totals)[2..] == ["5,033 L", "14,198 L"]
  expect held_in(tab, "Tank 1") == "4,800 L"
  expect tab.texts(css("#by-grape b")) == ["17.2%", "82.8%", "–", "–", "–", "–"]

  measured = plot_figures(tab)
  tab.close()
  expect measured
    == plot_figures(open_book_of("{verdier_book}2027-03-01 lose 73.5 L from Tank 1 to lees"))
}

const spilled = "2027-03-01 measure 0 L in Keg after spillage\n"

test "a reading of 0 L empties its vessel" {
  set_time_limit(120s)
  tab = open_book_of(verdier_book + spilled)
  expect tab.texts(timeline_sentence) == ["Measured 0 L in Keg, with 300 L lost to spillage"]
  expect held_in(tab, "Keg") == "0 L"
}

test "the bench starts from what was measured" {
  set_time_limit(120s)
  tab = open_book_of("{verdier_book}{spilled}2027-03-01 measure 1360 L in Tank 3")
  expect held_in(tab, "Tank 3") == "1,360 L"
  tab.click("Try a blend")
  tab.click(css(".ticks label", text: "Viognier"))
  sources = tab.texts(css("#sources .source"))
  expect sources.size == 9 and not sources.has("Keg")
  expect (sources[3], tab.texts(css("#sources .range"))[3]) == ("Tank 7", "Up to 240 L")
}

test "a reading that agrees with the book changes nothing" {
  set_time_limit(120s)
  figures = css("#estate-balance, .dashboard, .timeline")
  before = open_tab("/").texts(figures)
  readings = "2027-03-01 measure 1440 L in Tank 3\n2027-03-01 measure 0 L in Tank 4"
  tab = open_book_of(verdier_book + readings)
  expect tab.is_visible("Edit your book") and tab.count(role(:alert)) == 0
  expect has_steps(tab, 312) and tab.texts(figures) == before
}

fn red_book(pressed: Int) -> Text {
  """
    2027-09-01 press {pressed} L from Windmill into Tank 6 costing €5000
    2027-11-01 measure 900 L in Tank 6 after lees
    2028-03-01 bottle all from Tank 6 as "Red" at €10
    """
}

test "the difference is worked out afresh when an earlier line changes" {
  set_time_limit(120s)
  (pressed, lost) = each((1000, "100 L"), (1100, "200 L"))
  tab = open_book_of(red_book(pressed))
  expect tab.texts(totals)[1..] == ["900 L", lost, "0 L"]
  click_plot(tab, "Windmill")
  expect tab.texts(css("#entries .sentence"))[1..] == [
    "Measured 900 L in Tank 6, with {lost} lost to lees",
    "Filled 1,200 bottles of Red from Tank 6",
  ]
  expect tab.texts(money) == ["€12,000", "€5,000", "+€7,000"]
}

test "the editor's help shows a measurement, and a reading above the book's figure isn't saved" {
  set_time_limit(120s)
  tab = open_tab("/")
  tab.click("Edit the book")
  tab.click("How to write an entry")
  expect tab.texts(css("dialog li"))
    .has("2027-09-14 measure 591.5 L in Barrel 1, Barrel 2 after evaporation")
  write_draft(tab, red_book(899))
  tab.click("Use this book")
  expect tab.texts(role(:alert))
    == ["Line 2: Tank 6 only holds 899 L by then. A reading can't be more than that."]
  expect tab.stored(:local, "book") is none
}

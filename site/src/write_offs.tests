// A failed harvest, from its entry in the book to the figures on the page.
import test_tabs { css, open_tab }
import ./history { verdier_book }
import ./page_helpers { click_plot, click_vessel, draft_field, money, open_book_of, totals }

with test_tabs

const frost = "2027-09-20 write off €15900 on River Flat  # Frost."

test "a write-off is a cost of its plot, its grape and the estate, from its entry on" {
  set_time_limit(120s)
  tab = open_book_of(verdier_book + frost)
  expect tab.texts(money) == ["€890,927", "€556,154", "+€334,773"]
  expect tab.texts(totals) == ["83,820 L", "64,589 L", "4,959 L", "14,272 L"]
  tab.click(css("#by-grape .name", text: "Cinsault"))
  expect tab.texts(money) == ["€96,541", "€87,136", "+€9,405"]
  click_plot(tab, "River Flat")
  expect tab.texts(money) == ["€96,541", "€87,136", "+€9,405"]
  tab.click("Previous entry")
  expect tab.texts(money) == ["€96,541", "€71,236", "+€25,305"]
}

test "a year that has only a write-off can be chosen, and shows 0 L and its loss" {
  set_time_limit(120s)
  tab = open_book_of(verdier_book + frost)
  tab.click("2027: –")
  expect tab.texts(css("#origin-balance dd")) == ["0 L", "0 L", "0 L", "0 L"]
  expect tab.texts(money) == ["€0", "€15,900", "−€15,900"]
  expect tab.texts(css("#earnings dt"))[2] == "Loss"
  expect tab.texts(css(".entry > *"))
    == ["Sep 20, 2027", "Wrote off €15,900 on River Flat", "Frost."]
  expect tab.texts(css("#entries .sentence")) == ["Wrote off €15,900 on River Flat"]
  expect tab.count(css(".hose")) == 0
  tab.click("Previous entry")
  expect tab.is_visible("None of it has been pressed yet.") and tab.count(css(".hose")) == 1
}

const hail_book = """
  2027-09-01 write off €1000 on Windmill
  2027-10-10 press 1500 L from Windmill into Tank 6 costing €3000
  2028-03-01 bottle 750 L from Tank 6 as "Red" at €8
  """

test "a write-off isn't spread over what its plot presses that year" {
  set_time_limit(120s)
  tab = open_book_of(hail_book)
  tab.type("Entry in the book", "0")
  expect tab.texts(css("#league tbody tr:last-child > *"))
    == ["Windmill", "0 L", "–", "€0", "€1,000", "−€1,000", "−€2,500"]
  for name in ["Mourvèdre: –", "Windmill: –"] {
    tab.click(name)
    expect tab.texts(money) == ["€0", "€1,000", "−€1,000"]
    expect tab.texts(css("#origin-balance dd"))[0] == "0 L"
  }

  tab.click("Next entry")
  expect tab.texts(money) == ["€0", "€1,000", "−€1,000"]
  tab.click("Next entry")
  expect tab.texts(money) == ["€8,000", "€2,500", "+€5,500"]
}

test "the book's table has each write-off in its place, for whatever bears its cost" {
  set_time_limit(120s)
  tab = open_book_of("{hail_book}\n2028-09-01 write off €12.50 on Old Vines")
  sentences = css("#entries .sentence")
  all: List<Text> = [
    "Wrote off €1,000 on Windmill",
    "Pressed 1,500 L from Windmill into Tank 6",
    "Filled 1,000 bottles of Red from Tank 6",
    "Wrote off €12.50 on Old Vines",
  ]
  expect tab.texts(sentences) == all
  expect tab.texts(css("#entries tbody td:last-child")) == ["0 L", "1,500 L", "750 L", "0 L"]
  click_plot(tab, "Windmill")
  expect tab.texts(sentences) == all[..3] and tab.count(css("#journey .event")) == 2
  expect tab.texts(css("#entries hgroup p"))
    == ["Every entry that carried some of Windmill, and its write-offs"]
  tab.click("Red, bottled 2028")
  expect tab.texts(sentences) == all[1..3]
  click_vessel(tab, "Tank 6")
  expect tab.texts(sentences) == all[1..2]
}

test "the editor's help shows a write-off, and a book of nothing else works" {
  set_time_limit(120s)
  tab = open_tab("/")
  tab.click("Edit the book")
  tab.click("How to write an entry")
  example = "2027-09-14 write off €15900 on River Flat"
  expect tab.texts(css("dialog li")).has(example)
  tab.type(draft_field, example)
  tab.click("Use this book")
  expect tab.texts(totals) == ["0 L", "0 L", "0 L", "0 L"]
  expect tab.texts(money) == ["€0", "€15,900", "−€15,900"]
  expect tab.texts(css("#map .loss")) == ["−€15,900"]
  expect tab.attribute(css(".track .in-cellar"), "d") == "M0 100H0.00V100.0H100V100Z"
}

test "a write-off that begins a new year doesn't make the page scroll sideways" {
  set_time_limit(120s)
  expect not open_book_of(verdier_book + frost).overflows_horizontally(css("html"))
}

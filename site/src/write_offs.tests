// A failed harvest, from its entry in the book to the figures on the page.
import json
import test_tabs { BrowserTab, css, open_tab }
import ./history { verdier_book }

with test_tabs

const money = css("#earnings dd")
const frost = "2027-09-20 write off €15900 on River Flat  # Frost."

fn open_book_of(book: Text) -> BrowserTab {
  tab = open_tab("/")
  tab.store(:local, "book", "\{\"own_book\": {json.encode(book)}}")
  tab
}

fn click_plot(tab: BrowserTab, plot: Str) { tab.click(css(".field[aria-label='{plot}']")) }

test "a write-off is a cost of its plot, its grape and the estate, from its entry on" {
  set_time_limit(120s)
  tab = open_book_of(verdier_book + frost)
  expect tab.texts(money) == ["€890,927", "€556,154", "+€334,773"]
  expect tab.texts(css("#estate-balance dd")) == ["83,820 L", "64,589 L", "4,959 L", "14,272 L"]
  tab.click(css("#by-grape .name", text: "Cinsault"))
  expect tab.texts(money) == ["€96,541", "€87,136", "+€9,405"]
  click_plot(tab, "River Flat")
  expect tab.texts(money) == ["€96,541", "€87,136", "+€9,405"]
  tab.click("Previous entry")
  expect tab.texts(money) == ["€96,541", "€71,236", "+€25,305"]
}

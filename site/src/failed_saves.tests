// What happens after the browser has had no room for a book.
import json { Json }
import test_tabs { BrowserTab, css, open_tab }
import ./history { verdier_book }

with test_tabs

const field = "Cellar book"
const pressed = css("#estate-balance div:first-child dd")
const question = "Replace the book that another tab saved?"
const first_pressing = "2027-09-01 press 100 L from Windmill into Tank 6 costing €5000\n"
const second_pressing = "2027-09-01 press 200 L from Windmill into Tank 6 costing €5000\n"
const write_off = "2027-09-20 write off €15900 on River Flat\n"
const both_pressings = verdier_book + first_pressing + second_pressing

data Stored { own_book: Text? = none }
Stored is Json

fn stored_book(tab: BrowserTab) -> Text {
  json.decode<Stored>(tab.stored(:local, "book") else "\{}").own_book else verdier_book
}

fn use_book(tab: BrowserTab, book: Str) {
  tab.click(css(".masthead > button"))
  tab.type(field, "")
  tab.paste(field, book)
  tab.click("Use this book")
}

// One tab's save fails, another's is kept, and then the first tries again with room.
fn retry_after_another_tab() -> BrowserTab {
  tab = open_tab("/")
  tab.set_storage_full(true)
  use_book(tab, verdier_book + first_pressing)
  tab.set_storage_full(false)
  other = open_tab("/")
  use_book(other, verdier_book + write_off)
  other.close()
  use_book(tab, both_pressings)
  tab
}

test "after a failed save, another tab's book is replaced if the person agrees" {
  set_time_limit(120s)
  tab = retry_after_another_tab()
  expect tab.is_visible(question)
  tab.click("Replace it")
  expect stored_book(tab) == both_pressings
  tab.reload()
  expect tab.browser_messages() == [] and tab.texts(pressed) == ["84,120 L"]
}

test "after a failed save, going back keeps both the other tab's book and the draft" {
  set_time_limit(120s)
  tab = retry_after_another_tab()
  expect tab.is_visible(question)
  tab.click("Go back")
  expect stored_book(tab) == verdier_book + write_off and tab.value(field) == both_pressings
  tab.click("Use this book")
  expect tab.is_visible(question)
}

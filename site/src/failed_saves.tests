// What happens after the browser has had no room for a book.
import random
import test_tabs { BrowserTab, css, open_blank_tab, open_tab, role, wait }
import ./history { verdier_book }
import ./page_helpers {
  click_vessel, draft_field, open_editor, store_book, stored_book, use_book, write_draft,
}

with test_tabs

const pressed = css("#estate-balance div:first-child dd")
const warning = css(".masthead [role=alert]")
const question = "Replace the book that another tab saved?"
const first_pressing = "2027-09-01 press 100 L from Windmill into Tank 6 costing €5000\n"
const second_pressing = "2027-09-01 press 200 L from Windmill into Tank 6 costing €5000\n"
const write_off = "2027-09-20 write off €15900 on River Flat\n"
const both_pressings = verdier_book + first_pressing + second_pressing

// One tab's save fails, another's is kept, and then the first tries again with room.
fn retry_after_another_tab() -> BrowserTab {
  tab = open_tab("/")
  tab.set_storage_full(true)
  use_book(tab, verdier_book + first_pressing)
  tab.set_storage_full(false)
  other = open_tab("/")
  use_book(other, verdier_book + write_off)
  other.close()
  use_book(tab, both_pressings)
  tab
}

test "after a failed save, another tab's book is replaced if the person agrees" {
  set_time_limit(120s)
  tab = retry_after_another_tab()
  expect tab.is_visible(question)
  tab.click("Replace it")
  expect stored_book(tab) == both_pressings and tab.count(role(:alert)) == 0
  tab.reload()
  expect tab.browser_messages() == [] and tab.texts(pressed) == ["84,120 L"]
}

test "after a failed save, going back keeps both the other tab's book and the draft" {
  set_time_limit(120s)
  tab = retry_after_another_tab()
  expect tab.is_visible(question)
  tab.click("Go back")
  expect stored_book(tab) == verdier_book + write_off and tab.value(draft_field) == both_pressings
  tab.click("Use this book")
  expect tab.is_visible(question)
}

test "a warning stays for as long as the book isn't kept, and fits a phone" {
  set_time_limit(120s)
  tab = open_tab("/")
  tab.resize(390, 800)
  tab.set_storage_full(true)
  for book in [verdier_book + first_pressing, both_pressings] {
    use_book(tab, book)
    if tab.is_visible("Dismiss") { tab.click("Dismiss") }
    wait(1m)
    expect tab.is_visible(warning) and tab.has_text(warning, "copy its text from the editor")
    expect not tab.overflows_horizontally(css("html"))
  }

  expect tab.texts(pressed) == ["84,120 L"]
  tab.set_storage_full(false)
  open_editor(tab)
  tab.click("Use this book")
  expect tab.count(role(:alert)) == 0
  tab.reload()
  expect tab.browser_messages() == [] and tab.texts(pressed) == ["84,120 L"]
}

// The bench opens the editor from far down the page.
test "each failed save brings the warning into sight" {
  set_time_limit(120s)
  tab = open_tab("/")
  tab.set_storage_full(true)
  for _ in 0..2 {
    click_vessel(tab, "Tank 4")
    if tab.is_visible("Try a blend") { tab.click("Try a blend") }
    tab.type("Liters", "10")
    tab.click("Pour")
    tab.click("Write it in the book")
    expect tab.bounding_box(css(".masthead")).y < -500.0
    tab.click("Use this book")
    wait(1s)
    expect tab.is_visible(warning) and -1.0 < tab.bounding_box(warning).y < 300.0
  }
}

test "saved text that can't be read still gets its copy if the first save over it fails" {
  set_time_limit(120s)
  tab = open_tab("/")
  tab.store(:local, "book", `{"own_book": 5}`)
  for is_full in [true, false] {
    tab.set_storage_full(is_full)
    use_book(tab, books[0])
    expect not tab.has_text(css(".masthead"), "can't be replayed") and shows(tab, books[0])
  }

  expect stored_book(tab) == books[0] and tab.stored(:local, "book.unread") == `{"own_book": 5}`
}

// With only a few books, a tab often uses one that the browser or another tab already has.
const books: List<Text> =
  [1, 2, 3, 4].map(liters => "2030-09-01 press {liters} L from Windmill into Keg costing 0")

// `stored` is what the browser should hold. `unkept` is a book that it had no room for, with the
// one that the person meant that to replace.
data Expected { stored: Text, unkept: (Text, Text)? = none }

fn Expected.use_book(
  edit self,
  tab: BrowserTab,
  book: Text,
  has_room: Bool = true,
  agrees: Bool = true,
) {
  tab.set_storage_full(not has_room)
  open_editor(tab)
  known = [tab.value(draft_field), book, @unkept?.1 else book]
  write_draft(tab, book)
  tab.click("Use this book")
  expect tab.is_visible(question) == not known.has(@stored)
  if tab.is_visible(question) {
    tab.click(if agrees { "Replace it" } else { "Go back" })
  }

  tab.set_storage_full(false)

  if known.has(@stored) or agrees {
    if has_room { @stored = book }
    @unkept = if @stored == book { none } else { (book, @stored) }
    expect tab.count(css("dialog")) == 0 and shows(tab, book)
  } else {
    expect tab.value(draft_field) == book
    tab.click("Cancel")
  }
}

fn Expected.save_elsewhere(edit self, tab: BrowserTab, book: Text, is_heard: Bool = true) {
  if book == @stored { return }
  store_book(tab, book, is_heard: is_heard)
  @stored = book
  if is_heard and @unkept?.0 == book { @unkept = none }
  if is_heard and @unkept is none { expect shows(tab, book) }
}

fn shows(tab: BrowserTab, book: Str) -> Bool { book.contains(" {tab.texts(pressed)[0]} ") }

test "in any run of saves, each is kept or warned of, and asks just if it would lose a book" {
  set_time_limit(5m)
  var dice = random.new(each(1, 2, 3, 4)), expected = Expected { stored: books[0] }
  tab = open_blank_tab()
  store_book(tab, books[0])
  tab.visit("/")
  for _ in 0..40 {
    book = books[dice.below(books.size)]
    match dice.below(10) {
      0..=5 =>
        expected.use_book(tab, book, has_room: dice.below(2) == 0, agrees: dice.below(2) == 0)
      6..=8 => expected.save_elsewhere(tab, book, is_heard: dice.below(2) == 0)
      else => {
        tab.reload()
        expected.unkept = none
      }
    }

    expect stored_book(tab) == expected.stored
    if expected.unkept is some((unkept, _)) { expect shows(tab, unkept) }
    if tab.is_visible("Dismiss") { tab.click("Dismiss") }
    expect tab.is_visible(warning) == (expected.unkept is not none)
  }
}

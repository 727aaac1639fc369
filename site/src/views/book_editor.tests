import test_tabs { css, open_tab, role }
import ../page_helpers {
  begin_draft, draft_field, is_in_sight, money, open_book_of, totals, use_book, wine_verdicts,
  write_draft,
}
import ../samples { measured_book, short_book, small_book }

with test_tabs

test "the dialog's own suggestion saves Viognier 2023" {
  set_time_limit(120s)
  tab = open_tab("/")
  use_book(tab, verdier_book.replace("move 231 L", "move 230 L"))
  tab.click("Viognier 2023")
  expect tab.texts(wine_verdicts)[0] == "Viognier 85.01% meets 85%"
}

test "a mistake is pointed out and changes nothing, and Escape keeps the draft but Cancel doesn't" {
  set_time_limit(120s)
  tab = open_tab("/")
  wrong = small_book.replace("lose 30 L", "lose 301 L")
  use_book(tab, wrong)
  expect tab.texts(role(:alert)) == ["Line 7: Keg only holds 300 L by then."]
  tab.press_in("Use this book", "escape")
  expect tab.texts(totals)[0] == "83,820 L"
  tab.click("Edit the book")
  expect tab.value(draft_field) == wrong
  tab.click("Cancel")
  tab.click("Edit the book")
  expect tab.value(draft_field) == verdier_book and tab.count(css("dialog .alert")) == 0
}

test "an empty book is refused, and a book of one entry works" {
  set_time_limit(120s)
  tab = open_tab("/")
  use_book(tab, "")
  expect tab.texts(role(:alert)) == ["Line 1: A book needs at least one pressing or write-off."]
  tab.type(draft_field, short_book)
  tab.click("Use this book")
  expect tab.texts(totals) == ["5 L", "0 L", "0 L", "5 L"] and tab.is_disabled("Replay")
}

test "the editor opens a saved book at whichever line stops it from replaying" {
  set_time_limit(120s)
  (right, wrong, line) = each(("€12450", "€12.450", 185), ("press 720 L", "press 7200 L", 4))
  book = verdier_book.replace(right, wrong)
  tab = open_book_of(book)
  tab.reload()
  tab.click("Edit your book")
  expect tab.value(draft_field) == book
  expect tab.texts(css("dialog .alert"))[0].starts_with("Line {line}: ")

  // That line is in sight, and what's typed next goes at its end.
  expect is_in_sight(tab, line)
  tab.press("x")
  expect tab.value(draft_field).lines()[line - 1] == "{book.lines()[line - 1]}x"
}

test "a refused save scrolls to the marked line, each time" {
  set_time_limit(120s)
  (right, wrong, line) = each(("€12450", "€12.450", 185), ("press 720 L", "press 7200 L", 4))
  tab = open_tab("/")
  begin_draft(tab, verdier_book.replace(right, wrong))
  for _ in 0..2 {
    tab.scroll_by(draft_field, 0, if line == 4 { 9000 } else { -9000 })
    expect not is_in_sight(tab, line)
    tab.click("Use this book")
    expect is_in_sight(tab, line)
  }
}

test "the family's book only replaces a draft if the person agrees" {
  set_time_limit(120s)
  tab = open_tab("/")
  begin_draft(tab, small_book)
  tab.click("Start from the family's book")
  expect tab.value(draft_field) == small_book
  tab.click("Go back")
  expect tab.value(draft_field) == small_book
  tab.click("Start from the family's book")
  tab.click("Replace it")
  expect tab.value(draft_field) == verdier_book
}

test "the browser asks before a reload loses a draft, even one that Escape has put away" {
  set_time_limit(120s)
  tab = open_tab("/")
  use_book(tab, small_book)
  tab.click("Edit your book")
  tab.reload()
  expect tab.browser_messages() == []
  begin_draft(tab, short_book)
  tab.press_in("Use this book", "escape")
  tab.reload()
  expect tab.browser_messages() == ["Leave site?"]
}

test "a book can be written and used with only a keyboard" {
  set_time_limit(120s)
  tab = open_tab("/")
  tab.press_in("Edit the book", "enter")
  tab.type(draft_field, short_book)
  for key in ["escape", "tab", "tab", "tab", "tab"] { tab.press(key) }
  expect tab.count(css("dialog")) == 1 and tab.is_focused("Use this book")
  tab.press("enter")
  expect tab.texts(totals)[0] == "5 L"
}

test "the editor's help shows a write-off, and a book of nothing else works" {
  set_time_limit(120s)
  tab = open_tab("/")
  tab.click("Edit the book")
  tab.click("How to write an entry")
  example = "2027-09-14 write off €15900 on River Flat"
  expect tab.texts(css("dialog li")).has(example)
  tab.type(draft_field, example)
  tab.click("Use this book")
  expect tab.texts(totals) == ["0 L", "0 L", "0 L", "0 L"]
  expect tab.texts(money) == ["€0", "€15,900", "−€15,900"]
  expect tab.texts(css("#map .loss")) == ["−€15,900"]
  expect tab.attribute(css(".track .in-cellar"), "d") == "M0 100H0.00V100.0H100V100Z"
}

test "the editor's help shows a measurement, and a reading above the book's figure isn't saved" {
  set_time_limit(120s)
  tab = open_tab("/")
  tab.click("Edit the book")
  tab.click("How to write an entry")
  expect tab.texts(css("dialog li"))
    .has("2027-09-14 measure 591.5 L in Barrel 1, Barrel 2 after evaporation")
  write_draft(tab, measured_book(899))
  tab.click("Use this book")
  expect tab.texts(role(:alert))
    == ["Line 2: Tank 6 only holds 899 L by then. A reading can't be more than that."]
  expect tab.stored(:local, "book") is none
}

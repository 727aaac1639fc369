import test_tabs { css, open_tab, role }
import ../page_helpers {
  begin_draft, draft_field, is_in_sight, money, open_book_of, totals, use_book, wine_verdicts,
}
import ../samples { small_book }

with test_tabs

const small_totals: List<Text> = ["1,600 L", "450 L", "130 L", "1,020 L"]

test "a book of one's own drives the whole page, and outlasts a reload" {
  set_time_limit(120s)
  tab = open_tab("/")
  tab.click("Perpetual, bottled 2026")
  tab.click("Replay")
  use_book(tab, small_book)
  expect tab.texts(totals) == small_totals
  tab.reload()
  expect tab.texts(css("#finding")) == ["So far, Windmill doesn't pay its way."]
  tab.click("Reserve, bottled 2025")
  expect tab.texts(css("#by-plot b"))[..5] == ["40.0%", "50.0%", "–", "–", "10.0%"]
  expect tab.texts(css("#by-year b")) == ["50.0%", "50.0%"]
  expect tab.texts(wine_verdicts) == ["Syrah 90.00% meets 85%"]

  tab.click("Edit your book")
  tab.click("Start from the family's book")
  tab.click("Replace it")
  tab.click("Use this book")
  expect tab.texts(totals)[0] == "83,820 L" and tab.is_visible("Edit the book")
}

test "the dialog's own suggestion saves Viognier 2023" {
  set_time_limit(120s)
  tab = open_tab("/")
  use_book(tab, verdier_book.replace("move 231 L", "move 230 L"))
  tab.click("Viognier 2023")
  expect tab.texts(wine_verdicts)[0] == "Viognier 85.01% meets 85%"
}

test "a mistake is pointed out and changes nothing, and Escape keeps the draft but Cancel doesn't" {
  set_time_limit(120s)
  tab = open_tab("/")
  wrong = small_book.replace("lose 30 L", "lose 301 L")
  use_book(tab, wrong)
  expect tab.texts(role(:alert)) == ["Line 7: Keg only holds 300 L by then."]
  tab.press_in("Use this book", "escape")
  expect tab.texts(totals)[0] == "83,820 L"
  tab.click("Edit the book")
  expect tab.value(draft_field) == wrong
  tab.click("Cancel")
  tab.click("Edit the book")
  expect tab.value(draft_field) == verdier_book and tab.count(css("dialog .alert")) == 0
}

test "an empty book is refused, and a book of one entry works" {
  set_time_limit(120s)
  tab = open_tab("/")
  use_book(tab, "")
  expect tab.texts(role(:alert)) == ["Line 1: A book needs at least one pressing or write-off."]
  tab.type(draft_field, "2030-09-01 press 5 L from Windmill into Keg costing 0")
  tab.click("Use this book")
  expect tab.texts(totals) == ["5 L", "0 L", "0 L", "5 L"] and tab.is_disabled("Replay")
}

test "a tab follows a shorter book that another tab saves" {
  set_time_limit(120s)
  (first, second) = (open_tab("/"), open_tab("/"))
  first.click("Old Vines 2025")
  first.click("Previous entry")
  use_book(second, small_book)
  expect first.texts(totals) == small_totals
  expect first.texts(css("#inspector h2")) == ["The whole estate"]
}

test "a saved book that has been damaged gives way to the family's, and can be mended" {
  set_time_limit(120s)
  tab = open_tab("/")
  tab.store(:local, "book", `{"own_book": "nonsense"}`)
  tab.reload()
  expect tab.is_visible("Your saved book can't be replayed, so this is the family's.")
  expect tab.texts(totals)[0] == "83,820 L"
  tab.click("Edit your book")
  expect tab.value(draft_field) == "nonsense"
}

test "a book that was saved with €10.850 is kept, pointed to, and replays once it's corrected" {
  set_time_limit(120s)
  book = """
    2027-09-10 press 750 L from Windmill into Tank 6 costing €10.850
    2028-03-01 bottle all from Tank 6 as "Red" at €8  # Sold at the gate.
    """
  tab = open_book_of(book)

  // The page would never write this space, so even saving the same book again would show.
  stored = "{tab.stored(:local, "book") else panic("it was just stored")} "
  tab.store(:local, "book", stored)
  tab.reload()
  expect tab.is_visible("Your saved book can't be replayed, so this is the family's.")
  tab.click("Edit your book")
  expect tab.value(draft_field) == book
  expect tab.texts(css("dialog .alert"))
    == ["Line 1: “€10.850” has more than two digits after its point. Write €10850 or €10.85."]

  // Neither a save that's refused nor Cancel touches what's stored.
  tab.click("Use this book")
  tab.click("Cancel")
  tab.reload()
  expect tab.stored(:local, "book") == stored

  use_book(tab, book.replace("€10.850", "€10850"))
  expect tab.count(css(".alert")) == 0
  tab.click("Windmill: 100%")
  expect tab.texts(money) == ["€8,000", "€10,850", "−€2,850"]
}

test "the editor opens a saved book at whichever line stops it from replaying" {
  set_time_limit(120s)
  (right, wrong, line) = each(("€12450", "€12.450", 185), ("press 720 L", "press 7200 L", 4))
  book = verdier_book.replace(right, wrong)
  tab = open_book_of(book)
  tab.reload()
  tab.click("Edit your book")
  expect tab.value(draft_field) == book
  expect tab.texts(css("dialog .alert"))[0].starts_with("Line {line}: ")

  // That line is in sight, and what's typed next goes at its end.
  expect is_in_sight(tab, line)
  tab.press("x")
  expect tab.value(draft_field).lines()[line - 1] == "{book.lines()[line - 1]}x"
}

test "a refused save scrolls to the marked line, each time" {
  set_time_limit(120s)
  (right, wrong, line) = each(("€12450", "€12.450", 185), ("press 720 L", "press 7200 L", 4))
  tab = open_tab("/")
  begin_draft(tab, verdier_book.replace(right, wrong))
  for _ in 0..2 {
    tab.scroll_by(draft_field, 0, if line == 4 { 9000 } else { -9000 })
    expect not is_in_sight(tab, line)
    tab.click("Use this book")
    expect is_in_sight(tab, line)
  }
}

const short_book = "2030-09-01 press 5 L from Windmill into Keg costing 0"

test "a book that another tab has saved meanwhile is only replaced if the person agrees" {
  set_time_limit(120s)
  (first, second) = (open_tab("/"), open_tab("/"))
  begin_draft(first, short_book)
  use_book(second, small_book)
  first.click("Use this book")
  expect second.texts(totals) == small_totals
  first.click("Go back")
  expect first.value(draft_field) == short_book and second.texts(totals) == small_totals
  first.click("Use this book")
  first.click("Replace it")
  expect second.texts(totals)[0] == "5 L" and first.count(css("dialog")) == 0
}

test "the family's book only replaces a draft if the person agrees" {
  set_time_limit(120s)
  tab = open_tab("/")
  begin_draft(tab, small_book)
  tab.click("Start from the family's book")
  expect tab.value(draft_field) == small_book
  tab.click("Go back")
  expect tab.value(draft_field) == small_book
  tab.click("Start from the family's book")
  tab.click("Replace it")
  expect tab.value(draft_field) == verdier_book
}

test "the browser asks before a reload loses a draft, even one that Escape has put away" {
  set_time_limit(120s)
  tab = open_tab("/")
  use_book(tab, small_book)
  tab.click("Edit your book")
  tab.reload()
  expect tab.browser_messages() == []
  begin_draft(tab, short_book)
  tab.press_in("Use this book", "escape")
  tab.reload()
  expect tab.browser_messages() == ["Leave site?"]
}

test "the browser asks before a reload loses a book that it had no room for" {
  set_time_limit(120s)
  tab = open_tab("/")
  tab.set_storage_full(true)
  use_book(tab, small_book)
  expect tab.has_text(role(:alert), "couldn't be saved") and tab.texts(totals) == small_totals
  tab.reload()
  expect tab.browser_messages() == ["Leave site?"]
}

test "a book can be written and used with only a keyboard" {
  set_time_limit(120s)
  tab = open_tab("/")
  tab.press_in("Edit the book", "enter")
  tab.type(draft_field, short_book)
  for key in ["escape", "tab", "tab", "tab", "tab"] { tab.press(key) }
  expect tab.count(css("dialog")) == 1 and tab.is_focused("Use this book")
  tab.press("enter")
  expect tab.texts(totals)[0] == "5 L"
}

test "agreeing to replace one book doesn't replace another that's saved during the question" {
  set_time_limit(120s)
  (first, second) = (open_tab("/"), open_tab("/"))
  begin_draft(first, short_book)
  use_book(second, small_book)
  first.click("Use this book")
  use_book(second, "{small_book}\n# More.")
  first.click("Replace it")
  expect second.texts(totals) == small_totals
  first.click("Replace it")
  expect second.texts(totals)[0] == "5 L"
}

test "saved text that can't be read at all doesn't stop a save, and a copy is kept" {
  set_time_limit(120s)
  tab = open_tab("/")
  tab.store(:local, "book", `{"own_book": 5}`)
  expect tab.count(css(".masthead .alert")) == 1
  use_book(tab, small_book)
  expect tab.count(css(".masthead .alert")) == 0 and tab.texts(totals) == small_totals
  expect tab.stored(:local, "book.unread") == `{"own_book": 5}`
}

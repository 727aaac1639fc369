// Saving a book: with room and without, among other tabs' saves, and over one that's damaged.
import random
import test_tabs { BrowserTab, css, open_blank_tab, open_tab, role, wait }
import ./page_helpers {
  begin_draft, click_vessel, draft_field, has_steps, held_in, money, open_book_of, open_editor,
  store_book, stored_book, totals, use_book, wine_verdicts, write_draft,
}
import ./samples { short_book, small_book, small_totals }

with test_tabs

const pressed = css("#estate-balance div:first-child dd")
const warning = css(".masthead [role=alert]")
const question = "Replace the book that another tab saved?"
const first_pressing = "2027-09-01 press 100 L from Windmill into Tank 6 costing €5000\n"
const second_pressing = "2027-09-01 press 200 L from Windmill into Tank 6 costing €5000\n"
const write_off = "2027-09-20 write off €15900 on River Flat\n"
const both_pressings = verdier_book + first_pressing + second_pressing

test "a book of one's own drives the whole page, and outlasts a reload" {
  set_time_limit(120s)
  tab = open_tab("/")
  tab.click("Perpetual, bottled 2026")
  tab.click("Replay")
  use_book(tab, small_book)
  expect tab.texts(totals) == small_totals
  tab.reload()
  expect tab.texts(css("#finding")) == ["So far, Windmill doesn't pay its way."]
  tab.click("Reserve, bottled 2025")
  expect tab.texts(css("#by-plot b"))[..5] == ["40.0%", "50.0%", "–", "–", "10.0%"]
  expect tab.texts(css("#by-year b")) == ["50.0%", "50.0%"]
  expect tab.texts(wine_verdicts) == ["Syrah 90.00% meets 85%"]

  tab.click("Edit your book")
  tab.click("Start from the family's book")
  tab.click("Replace it")
  tab.click("Use this book")
  expect tab.texts(totals)[0] == "83,820 L" and tab.is_visible("Edit the book")
}

test "a tab follows a shorter book that another tab saves" {
  set_time_limit(120s)
  (first, second) = (open_tab("/"), open_tab("/"))
  first.click("Old Vines 2025")
  first.click("Previous entry")
  use_book(second, small_book)
  expect first.texts(totals) == small_totals
  expect first.texts(css("#inspector h2")) == ["The whole estate"]
}

test "a book that another tab has saved meanwhile is only replaced if the person agrees" {
  set_time_limit(120s)
  (first, second) = (open_tab("/"), open_tab("/"))
  begin_draft(first, short_book)
  use_book(second, small_book)
  first.click("Use this book")
  expect second.texts(totals) == small_totals
  first.click("Go back")
  expect first.value(draft_field) == short_book and second.texts(totals) == small_totals
  first.click("Use this book")
  first.click("Replace it")
  expect second.texts(totals)[0] == "5 L" and first.count(css("dialog")) == 0
}

test "agreeing to replace one book doesn't replace another that's saved during the question" {
  set_time_limit(120s)
  (first, second) = (open_tab("/"), open_tab("/"))
  begin_draft(first, short_book)
  use_book(second, small_book)
  first.click("Use this book")
  use_book(second, "{small_book}\n# More.")
  first.click("Replace it")
  expect second.texts(totals) == small_totals
  first.click("Replace it")
  expect second.texts(totals)[0] == "5 L"
}

test "a saved book that has been damaged gives way to the family's, and can be mended" {
  set_time_limit(120s)
  tab = open_tab("/")
  tab.store(:local, "book", `{"own_book": "nonsense"}`)
  tab.reload()
  expect tab.is_visible("Your saved book can't be replayed, so this is the family's.")
  expect tab.texts(totals)[0] == "83,820 L"
  tab.click("Edit your book")
  expect tab.value(draft_field) == "nonsense"
}

test "a book that was saved with €10.850 is kept, pointed to, and replays once it's corrected" {
  set_time_limit(120s)
  book = """
    2027-09-10 press 750 L from Windmill into Tank 6 costing €10.850
    2028-03-01 bottle all from Tank 6 as "Red" at €8  # Sold at the gate.
    """
  tab = open_book_of(book)

  // The page would never write this space, so even saving the same book again would show.
  stored = "{tab.stored(:local, "book") else panic("it was just stored")} "
  tab.store(:local, "book", stored)
  tab.reload()
  expect tab.is_visible("Your saved book can't be replayed, so this is the family's.")
  tab.click("Edit your book")
  expect tab.value(draft_field) == book
  expect tab.texts(css("dialog .alert"))
    == ["Line 1: “€10.850” has more than two digits after its point. Write €10850 or €10.85."]

  // Neither a save that's refused nor Cancel touches what's stored.
  tab.click("Use this book")
  tab.click("Cancel")
  tab.reload()
  expect tab.stored(:local, "book") == stored

  use_book(tab, book.replace("€10.850", "€10850"))
  expect tab.count(css(".alert")) == 0
  tab.click("Windmill: 100%")
  expect tab.texts(money) == ["€8,000", "€10,850", "−€2,850"]
}

test "a book that was saved with a loss from an empty vessel keeps its text, and opens at that line" {
  set_time_limit(120s)
  book = "{verdier_book}2027-03-01 lose 5% from Tank 4 to lees"
  tab = open_book_of(book)
  expect tab.is_visible("Your saved book can't be replayed, so this is the family's.")
  tab.click("Edit your book")
  expect tab.value(draft_field) == book
  expect tab.texts(css("dialog .alert")) == ["Line 194: There's no wine to lose in Tank 4 by then."]
}

test "saved text that can't be read at all doesn't stop a save, and a copy is kept" {
  set_time_limit(120s)
  tab = open_tab("/")
  tab.store(:local, "book", `{"own_book": 5}`)
  expect tab.count(css(".masthead .alert")) == 1
  use_book(tab, small_book)
  expect tab.count(css(".masthead .alert")) == 0 and tab.texts(totals) == small_totals
  expect tab.stored(:local, "book.unread") == `{"own_book": 5}`
}

test "saved text that can't be read still gets its copy if the first save over it fails" {
  set_time_limit(120s)
  tab = open_tab("/")
  tab.store(:local, "book", `{"own_book": 5}`)
  for is_full in [true, false] {
    tab.set_storage_full(is_full)
    use_book(tab, books[0])
    expect not tab.has_text(css(".masthead"), "can't be replayed") and shows(tab, books[0])
  }

  expect stored_book(tab) == books[0] and tab.stored(:local, "book.unread") == `{"own_book": 5}`
}

test "the browser asks before a reload loses a book that it had no room for" {
  set_time_limit(120s)
  tab = open_tab("/")
  tab.set_storage_full(true)
  use_book(tab, small_book)
  expect tab.has_text(role(:alert), "couldn't be saved") and tab.texts(totals) == small_totals
  tab.reload()
  expect tab.browser_messages() == ["Leave site?"]
}

// One tab's save fails, another's is kept, and then the first tries again with room.
fn retry_after_another_tab() -> BrowserTab {
  tab = open_tab("/")
  tab.set_storage_full(true)
  use_book(tab, verdier_book + first_pressing)
  tab.set_storage_full(false)
  other = open_tab("/")
  use_book(other, verdier_book + write_off)
  other.close()
  use_book(tab, both_pressings)
  tab
}

test "after a failed save, another tab's book is replaced if the person agrees" {
  set_time_limit(120s)
  tab = retry_after_another_tab()
  expect tab.is_visible(question)
  tab.click("Replace it")
  expect stored_book(tab) == both_pressings and tab.count(role(:alert)) == 0
  tab.reload()
  expect tab.browser_messages() == [] and tab.texts(pressed) == ["84,120 L"]
}

test "after a failed save, going back keeps both the other tab's book and the draft" {
  set_time_limit(120s)
  tab = retry_after_another_tab()
  expect tab.is_visible(question)
  tab.click("Go back")
  expect stored_book(tab) == verdier_book + write_off and tab.value(draft_field) == both_pressings
  tab.click("Use this book")
  expect tab.is_visible(question)
}

test "a warning stays for as long as the book isn't kept, and fits a phone" {
  set_time_limit(120s)
  tab = open_tab("/")
  tab.resize(390, 800)
  tab.set_storage_full(true)
  for book in [verdier_book + first_pressing, both_pressings] {
    use_book(tab, book)
    if tab.is_visible("Dismiss") { tab.click("Dismiss") }
    wait(1m)
    expect tab.is_visible(warning) and tab.has_text(warning, "copy its text from the editor")
    expect not tab.overflows_horizontally(css("html"))
  }

  expect tab.texts(pressed) == ["84,120 L"]
  tab.set_storage_full(false)
  open_editor(tab)
  tab.click("Use this book")
  expect tab.count(role(:alert)) == 0
  tab.reload()
  expect tab.browser_messages() == [] and tab.texts(pressed) == ["84,120 L"]
}

// The bench opens the editor from far down the page.
test "each failed save brings the warning into sight" {
  set_time_limit(120s)
  tab = open_tab("/")
  tab.set_storage_full(true)
  for _ in 0..2 {
    click_vessel(tab, "Tank 4")
    if tab.is_visible("Try a blend") { tab.click("Try a blend") }
    tab.type("Liters", "10")
    tab.click("Pour")
    tab.click("Write it in the book")
    expect tab.bounding_box(css(".masthead")).y < -500.0
    tab.click("Use this book")
    wait(1s)
    expect tab.is_visible(warning) and -1.0 < tab.bounding_box(warning).y < 300.0
  }
}

test "going back to the family's book is a save like any other, and can fail" {
  set_time_limit(120s)
  tab = open_book_of(verdier_book + first_pressing)
  tab.set_storage_full(true)
  open_editor(tab)
  for button in ["Start from the family's book", "Replace it", "Use this book"] {
    tab.click(button)
  }

  expect tab.texts(pressed) == ["83,820 L"] and tab.is_visible("Edit the book")
  expect tab.has_text(warning, "couldn't be saved")
  tab.reload()
  expect tab.browser_messages() == ["Leave site?"] and tab.count(warning) == 0
  expect tab.texts(pressed) == ["83,920 L"] and tab.is_visible("Edit your book")
}

test "a trial is written at the end of a book that wasn't kept, and both are then saved" {
  set_time_limit(120s)
  tab = open_tab("/")
  tab.set_storage_full(true)
  use_book(tab, verdier_book + first_pressing)
  click_vessel(tab, "Tank 4")
  for button in ["Try a blend", "Pour the most from Tank 6"] { tab.click(button) }
  expect tab.count(warning) == 1

  tab.set_storage_full(false)
  tab.click("Write it in the book")
  expect tab.value(draft_field)
    == "{verdier_book}{first_pressing}2027-09-01 move 769.02 L from Tank 6 into Tank 4\n"
  tab.click("Use this book")
  expect tab.count(css("dialog")) == 0 and tab.count(warning) == 0
  tab.reload()
  expect has_steps(tab, 314) and tab.texts(pressed) == ["83,920 L"]
  expect held_in(tab, "Tank 6") == "0 L"
}

// With only a few books, a tab often uses one that the browser or another tab already has.
const books: List<Text> =
  [1, 2, 3, 4].map(liters => "2030-09-01 press {liters} L from Windmill into Keg costing 0")

// `stored` is what the browser should hold. `unsaved` is a book that it had no room for, with the
// one that the person meant that to replace.
data Expected { stored: Text, unsaved: (Text, Text)? = none }

fn Expected.use_book(
  edit self,
  tab: BrowserTab,
  book: Text,
  has_room: Bool = true,
  agrees: Bool = true,
) {
  tab.set_storage_full(not has_room)
  open_editor(tab)
  known = [tab.value(draft_field), book, @unsaved?.1 else book]
  write_draft(tab, book)
  tab.click("Use this book")
  expect tab.is_visible(question) == not known.has(@stored)
  if tab.is_visible(question) {
    tab.click(if agrees { "Replace it" } else { "Go back" })
  }

  tab.set_storage_full(false)

  if known.has(@stored) or agrees {
    if has_room { @stored = book }
    @unsaved = if @stored == book { none } else { (book, @stored) }
    expect tab.count(css("dialog")) == 0 and shows(tab, book)
  } else {
    expect tab.value(draft_field) == book
    tab.click("Cancel")
  }
}

fn Expected.save_elsewhere(edit self, tab: BrowserTab, book: Text, is_heard: Bool = true) {
  if book == @stored { return }
  store_book(tab, book, is_heard: is_heard)
  @stored = book
  if is_heard and @unsaved?.0 == book { @unsaved = none }
  if is_heard and @unsaved is none { expect shows(tab, book) }
}

fn shows(tab: BrowserTab, book: Str) -> Bool { book.contains(" {tab.texts(pressed)[0]} ") }

test "in any run of saves, each is kept or warned of, and asks just if it would lose a book" {
  set_time_limit(5m)
  var dice = random.new(each(1, 2, 3, 4)), expected = Expected { stored: books[0] }
  tab = open_blank_tab()
  store_book(tab, books[0])
  tab.visit("/")
  for _ in 0..40 {
    book = books[dice.below(books.size)]
    match dice.below(10) {
      0..=5 =>
        expected.use_book(tab, book, has_room: dice.below(2) == 0, agrees: dice.below(2) == 0)
      6..=8 => expected.save_elsewhere(tab, book, is_heard: dice.below(2) == 0)
      else => {
        tab.reload()
        expected.unsaved = none
      }
    }

    expect stored_book(tab) == expected.stored
    if expected.unsaved is some((unsaved, _)) { expect shows(tab, unsaved) }
    if tab.is_visible("Dismiss") { tab.click("Dismiss") }
    expect tab.is_visible(warning) == (expected.unsaved is not none)
  }
}

const own_note = "\n# This tab's note."
const other_note = "\n# The other tab's note."

type Move =
  | use_book
  | use_book_without_room
  | start_over
  | escape
  | reload
  | save_elsewhere
  | save_elsewhere_unheard

fn return_to_editor(tab: BrowserTab) {
  if tab.count(css("dialog")) == 0 { open_editor(tab) }
}

fn click_and_decline(tab: BrowserTab, button: Str) {
  return_to_editor(tab)
  tab.click(button)
  if tab.is_visible("Go back") { tab.click("Go back") }
}

fn make(tab: BrowserTab, move: Move) {
  match move {
    :use_book => click_and_decline(tab, "Use this book")
    :use_book_without_room => {
      tab.set_storage_full(true)
      click_and_decline(tab, "Use this book")
      tab.set_storage_full(false)
    }
    :start_over => click_and_decline(tab, "Start from the family's book")
    :escape => if tab.count(css("dialog")) > 0 { tab.press_in("Cancel", "escape") }
    :reload => tab.reload()
    :save_elsewhere | :save_elsewhere_unheard =>
      store_book(tab, stored_book(tab) + other_note, is_heard: move == :save_elsewhere)
  }
}

// Someone writes in the editor while another tab saves too. Nobody presses Cancel or agrees to
// replace anything, so what's written may only be lost in a reload that the browser has asked
// about.
test "after any two moves, whatever was written is in the saved book or in the draft" {
  set_time_limit(2m)
  moves = [each(Move.all), each(Move.all)]
  tab = open_blank_tab()
  store_book(tab, short_book)
  tab.visit("/")
  begin_draft(tab, short_book + own_note)
  for move in moves { make(tab, move) }

  return_to_editor(tab)
  (stored, draft) = (stored_book(tab), tab.value(draft_field))
  was_asked = tab.browser_messages().has("Leave site?")
  expect stored.contains(own_note) or draft.contains(own_note) or was_asked
  expect stored.contains(other_note)
    == moves.any(it => it is :save_elsewhere | :save_elsewhere_unheard)

  // A page that never saved, or always asked, would lose nothing.
  if moves[0] == :use_book { expect stored.contains(own_note) and not was_asked }
}

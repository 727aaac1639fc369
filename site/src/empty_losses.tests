// Entries that find a vessel empty, on the page. The figures are the owner's.
import test_tabs { open_tab, role }
import ./history { verdier_book }
import ./page_helpers { has_steps, held_in, open_book_of, totals, use_book }

with test_tabs

test "a loss from nothing but empty vessels is refused at its line" {
  set_time_limit(120s)
  (loss, reason) = each(
    ("5% from Tank 4", "There's no wine to lose in Tank 4 by then."),
    ("all from Tank 4, Tank 5", "There's no wine to lose in Tank 4 or Tank 5 by then."),
    ("10 L from Tank 4", "Tank 4 only holds 0 L by then."),
  )
  tab = open_tab("/")
  use_book(tab, "{verdier_book}2027-03-01 lose {loss} to lees")
  expect tab.texts(role(:alert)) == ["Line 194: {reason}"]
  expect tab.stored(:local, "book") is none
}

test "a loss passes over an empty vessel if another in its list holds wine" {
  set_time_limit(120s)
  tab = open_book_of("{verdier_book}2027-03-01 lose 5% from Tank 3, Tank 4 to lees")
  expect has_steps(tab, 313) and tab.texts(totals)[2] == "5,031 L"
  expect held_in(tab, "Tank 3") == "1,368 L"
}

test "a measurement, a topping up and a bottling's dregs may still come to nothing" {
  set_time_limit(120s)
  (sentence, steps, bottled) = each(
    ("measure 0 L in Tank 4", 312, "64,589 L"),
    ("top up Barrel 1 from Keg", 312, "64,589 L"),
    (`bottle all from Barrel 1 as "Red" at €10`, 313, "65,189 L"),
  )
  tab = open_book_of("{verdier_book}2027-03-01 {sentence}")
  expect tab.count(role(:alert)) == 0 and tab.is_visible("Edit your book")
  expect has_steps(tab, steps) and tab.texts(totals)[1] == bottled
}

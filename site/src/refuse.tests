import test_tabs { css, open_tab, role }
import ./history { replay, verdier_book }
import ./page_helpers { has_steps, held_in, open_book_of, timeline_sentence, totals, use_book }
import ./samples { pressing }

fn problem_with(text: Str) -> Text {
  _ = replay(text) catch problem { return "{problem.line}: {problem.reason}" }
  "It was replayed."
}

test "an entry that couldn't have happened is refused" {
  expect problem_with("{pressing}2024-09-02 move 200.001 L from Tank 1 into Keg")
    == "2: Tank 1 only holds 200 L by then."
  expect problem_with("2024-09-02 press 301 L from Windmill into Keg costing 1")
    == "1: Keg only has room for 300 L."
  expect problem_with("{pressing}2024-09-02 move all from Tank 2 into Keg")
    == "2: There's too little wine there to do this."
  expect problem_with("{pressing}2024-09-02 bottle 0.749 L from Tank 1 as \"Red\" at €10")
    == "2: There's too little wine there to do this."
  expect problem_with("# Nothing yet") == "1: A book needs at least one pressing or write-off."
  expect problem_with("2024-10-01 measure 0 L in Keg")
    == "1: A book needs at least one pressing or write-off."
}

test "a loss needs wine in one of its vessels as its line begins, however little it takes" {
  for losing in ["5% from Keg, Tank 1", "all from Tank 1, Tank 1, Keg"] {
    expect replay("{pressing}2024-09-02 lose {losing} to lees").size == 2
  }

  drop = pressing.replace("200 L", "0.001 L")
  expect replay("{drop}2024-09-02 lose 5% from Keg, Tank 1 to lees").size == 1

  emptying = "2024-09-02 lose all from Tank 1 to lees\n"
  expect problem_with(pressing + emptying + emptying)
    == "3: There's no wine to lose in Tank 1 by then."
  expect problem_with("2024-09-02 lose 1% from Keg, Tank 1, Keg to lees\n")
    == "1: There's no wine to lose in Tank 1 or Keg by then."

  // A loss in liters still has to find them in every vessel.
  expect problem_with("{pressing}2024-09-02 lose 1 L from Tank 1, Keg to lees")
    == "2: Keg only holds 0 L by then."
}

test "a reading above the book's figure is refused, however small or large the difference" {
  for liters in ["200.001", "8001", "9223372036854775.807"] {
    expect problem_with("{pressing}2024-09-02 measure {liters} L in Tank 1")
      == "2: Tank 1 only holds 200 L by then. A reading can't be more than that."
  }

  expect problem_with("{pressing}2024-09-02 measure 100 L in Tank 1, Keg")
    == "2: Keg only holds 0 L by then. A reading can't be more than that."
}

test "a book may be just as long as the limit" {
  drop = "2024-09-01 press 1 L from Windmill into Tank 1 costing €1\n"
  expect replay(drop.repeat(1000)).size == 1000
  expect problem_with(drop.repeat(1001)) == "1001: A book can have at most 1000 entries."

  // Each vessel that's measured counts, even if it agrees with the book.
  readings = "2024-09-01 measure 0 L in Tank 1, Keg"
  expect replay(drop.repeat(998) + readings).size == 999
  expect problem_with(drop.repeat(999) + readings) == "1000: A book can have at most 1000 entries."

  write_off = "2024-09-01 write off €1 on Windmill\n"
  expect replay(drop.repeat(999) + write_off).size == 1000
  expect problem_with(drop.repeat(1000) + write_off)
    == "1001: A book can have at most 1000 entries."
}

test "a book whose fractions would grow without end is refused" {
  var text = ""
  for year in 2000..2400 {
    text += "{year}-09-01 press 7.{year % 997} L from Windmill into Tank 1 costing 5\n"
  }

  expect problem_with(text).ends_with("By here, the blends are too tangled to follow exactly.")
}

// The rest of these tests are on the page. The expected figures came from the owner, and not from
// this code.

test "a loss from nothing but empty vessels is refused at its line" with test_tabs {
  set_time_limit(120s)
  (loss, reason) = each(
    ("5% from Tank 4", "There's no wine to lose in Tank 4 by then."),
    ("all from Tank 4, Tank 5", "There's no wine to lose in Tank 4 or Tank 5 by then."),
    ("10 L from Tank 4", "Tank 4 only holds 0 L by then."),
  )
  tab = open_tab("/")
  use_book(tab, "{verdier_book}2027-03-01 lose {loss} to lees")
  expect tab.texts(role(:alert)) == ["Line 194: {reason}"]
  expect tab.stored(:local, "book") is none
}

test "a loss passes over an empty vessel if another in its list holds wine" with test_tabs {
  set_time_limit(120s)
  tab = open_book_of("{verdier_book}2027-03-01 lose 5% from Tank 3, Tank 4 to lees")
  expect has_steps(tab, 313) and tab.texts(totals)[2] == "5,031 L"
  expect held_in(tab, "Tank 3") == "1,368 L"
}

test "a measurement, a topping up and a bottling's dregs may still come to nothing" with test_tabs {
  set_time_limit(120s)
  (sentence, steps, bottled) = each(
    ("measure 0 L in Tank 4", 312, "64,589 L"),
    ("top up Barrel 1 from Keg", 312, "64,589 L"),
    (`bottle all from Barrel 1 as "Red" at €10`, 313, "65,189 L"),
  )
  tab = open_book_of("{verdier_book}2027-03-01 {sentence}")
  expect tab.count(role(:alert)) == 0 and tab.is_visible("Edit your book")
  expect has_steps(tab, steps) and tab.texts(totals)[1] == bottled
}

test "an empty tank may top up a full barrel, but can't give any wine" with test_tabs {
  set_time_limit(120s)
  tab = open_tab("/")
  use_book(tab, "{verdier_book}2027-03-01 top up Barrel 1 from Tank 4")
  expect tab.count(css("dialog")) == 0 and tab.is_visible("Edit your book") and has_steps(tab, 312)

  too_little = "There's too little wine there to do this."
  for (sentence, reason) in [
    ("top up Tank 5 from Tank 4", "Tank 4 only holds 0 L by then."),
    ("move 5% from Tank 3, Tank 4 into Tank 5", too_little),
    (`bottle all from Tank 4 as "Red" at €10`, too_little),
  ] {
    use_book(tab, "{verdier_book}2027-03-01 {sentence}")
    expect tab.texts(role(:alert)) == ["Line 194: {reason}"]
    tab.click("Cancel")
  }
}

test "vessels that one line has emptied can be measured on the next, but lose no more"
    with test_tabs {
  set_time_limit(120s)
  emptied = "{verdier_book}2027-03-01 lose all from Tank 4, Keg to spillage\n"
  tab = open_tab("/")
  use_book(tab, "{emptied}2027-03-01 measure 0 L in Keg, Tank 4 after lees")
  expect has_steps(tab, 313) and tab.texts(totals)[2] == "5,259 L"
  expect tab.texts(timeline_sentence) == ["Lost 300 L from Keg to spillage"]
  use_book(tab, "{emptied}2027-03-01 lose 1% from Keg, Tank 4 to lees")
  expect tab.texts(role(:alert)) == ["Line 195: There's no wine to lose in Tank 4 or Keg by then."]
}

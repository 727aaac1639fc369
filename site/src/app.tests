// The page as a whole. The family's figures here are the plain model's (see agreement.tests).
import test_tabs { BrowserTab, css, open_tab, wait }
import ./drawn_books
import ./history { verdier_book }
import ./page_helpers {
  attribute_of, click_plot, draft_field, money, open_book_of, timeline_sentence, totals, use_book,
  wine_verdicts,
}
import ./samples { frost, small_book }

with test_tabs

test "the page opens at the end of the book, with liters that add up" {
  tab = open_tab("/")
  expect tab.texts(css("#estate-balance dt")) == ["Pressed", "Bottled", "Lost", "In the cellar"]
  expect tab.texts(totals) == ["83,820 L", "64,589 L", "4,959 L", "14,272 L"]
  expect tab.texts(timeline_sentence) == ["Moved 200 L from Tank 6 into Old Cask"]
  expect tab.is_disabled("Next entry")
}

test "the page fits a phone, where a tap brings the details into sight" {
  set_time_limit(120s)
  tab = open_tab("/")
  tab.resize(360, 740)
  expect not tab.overflows_horizontally(css("html"))
  click_plot(tab, "Windmill")
  wait(1s)
  expect 0.0 <= tab.bounding_box(css("#inspector h2")).y < 100.0
  expect not tab.overflows_horizontally(css("html"))
}

test "no run of clicks, keys and reloads breaks the page" {
  set_time_limit(5m)
  open_tab("/").run_random_steps(60)
}

test "the timeline, the hose and the journey are drawn from the entry that's shown" {
  tab = open_book_of(small_book)

  // After the fourth of eight entries, 400 of the book's 1,600 L have been bottled or lost.
  expect attribute_of(tab, ".track .lost", "d").contains("H42.86V75.0")
  expect attribute_of(tab, ".track .in-cellar", "d").contains("H42.86V37.5H57.14V0.0")
  expect attribute_of(tab, ".track .bottled", "d").contains("H100.00V71.9")

  // This entry goes from the top of Tank 1 to the top of the keg, and is mostly Stone Terrace.
  tab.type("Entry in the book", "5")
  hose = attribute_of(tab, ".hose", "d").replace(".0", "")
  expect hose.starts_with("M54 21C") and hose.ends_with(" 398 252")
  expect attribute_of(tab, ".hose", "stroke") == "#ae8fd6"
  expect attribute_of(tab, "#journey .future", "x") == "690.5"
}

test "each bar is as long as its figure says" {
  set_time_limit(120s)
  tab = open_book_of(small_book)
  expect attribute_of(tab, ".column:last-child i", "style") == "height: 1.8rem;"

  // Stone Terrace makes €4,550 a hectare, and half of the axis is Chapel Hill's €8,032.
  expect attribute_of(tab, "#league tr:nth-child(2) .axis i", "style") == "width: 28%;"

  tab.click("Chapel Hill: 50.0%")
  expect tab.texts(css("#destinations summary b"))[..2] == ["€3,200", "€1,600"]
  expect attribute_of(tab, "#destinations .in-cellar i", "style") == "width: 51%;"
  tab.click(css("summary .name", text: "Lost"))
  expect tab.texts(css("details.lost .part small")) == ["12 L", "80 L", "0 L"]

  tab.click("Red 2023")
  expect attribute_of(tab, "#checks .missed i", "style") == "width: 80%;"
  expect attribute_of(tab, "#checks .missed u", "style") == "left: 85%;"
}

const controls = ":is(button, input, select, textarea, summary, [role=button]):not(:disabled)"

// Goes forward from `start`, and returns how many controls get the focus before it leaves `area`.
// A textarea may keep Tab for itself until Escape is pressed.
fn controls_reached(tab: BrowserTab, area: Str, start: Str) -> Int {
  tab.focus(start)
  var reached = 0
  for _ in 0..200 {
    if tab.count(css("{area} :focus")) == 0 or (reached > 0 and tab.is_focused(start)) { break }
    reached += tab.count(css("{controls}:focus"))
    if tab.count(css("textarea:focus")) == 1 { tab.press("escape") }
    tab.press("tab")
  }

  reached
}

fn controls_shown(tab: BrowserTab, area: Str) -> Int {
  tab.bounding_boxes(css("{area} {controls}")).count(box => box.width > 0.0)
}

test "Tab reaches every control, on the page and in the editor" {
  set_time_limit(120s)
  tab = open_book_of(small_book)
  tab.click("Chapel Hill: 50.0%")
  for name in ["Red", "Reserve"] { tab.click(css("summary .name", text: name)) }
  expect controls_reached(tab, ".page", "Edit your book") == controls_shown(tab, ".page")

  tab.click("Edit your book")
  in_editor = controls_shown(tab, "dialog")
  expect controls_reached(tab, "dialog", draft_field) == in_editor
}

// A drawn book's fifteenth line is the first of a new year.
test "a drawn book fits the window, on a phone and on a desk" {
  set_time_limit(120s)
  tab = open_book_of(drawn_books.draw(1, each(1, 15, 16, 40)).map(it => it.line).join("\n"))
  for width in [360, 800, 1280] {
    tab.resize(width, 740)
    expect not tab.overflows_horizontally(css("html"))
  }
}

test "a write-off that begins a new year doesn't make the page scroll sideways" {
  set_time_limit(120s)
  expect not open_book_of(verdier_book + frost).overflows_horizontally(css("html"))
}

const readme: Str = embed "../../README.md"

test "README.md's book runs as it's shown there" {
  set_time_limit(120s)
  tab = open_tab("/")
  use_book(tab, readme.split_text("```\n").list()[1])
  expect tab.texts(totals) == ["1,500 L", "600 L", "60 L", "840 L"]
  expect tab.texts(css("#finding")) == ["So far, Windmill and River Flat don't pay their way."]

  tab.click(css(".bottle"))
  expect tab.texts(css(".bottle text")) == ["!"] and tab.count(css(".chart .pressing")) == 2
  expect tab.texts(wine_verdicts)
    == ["2027 100.00% meets 90%", "Chapel Hill 90.00% misses 95%", "Syrah 90.00% meets 85%"]

  click_plot(tab, "Windmill")
  expect tab.texts(money) == ["€960", "€1,200", "−€240"]
}

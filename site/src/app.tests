// The family's figures here are the plain model's (see agreement.tests).
import test_tabs { BrowserTab, css, open_tab, wait }
import ./drawn_books
import ./model
import ./page_helpers {
  attribute_of, click_plot, draft_field, open_book_of, timeline_sentence, totals, wine_verdicts,
}
import ./samples { small_book }

with test_tabs

test "the page opens at the end of the book, with liters that add up" {
  tab = open_tab("/")
  expect tab.texts(css("#estate-balance dt")) == ["Pressed", "Bottled", "Lost", "In the cellar"]
  expect tab.texts(totals) == ["83,820 L", "64,589 L", "4,959 L", "14,272 L"]
  expect tab.texts(timeline_sentence) == ["Moved 200 L from Tank 6 into Old Cask"]
  expect tab.is_disabled("Next entry")
}

test "a replay starts from the first pressing, and can be paused and stepped" {
  tab = open_tab("/")
  tab.click("Replay")
  expect tab.texts(totals) == ["1,480 L", "0 L", "0 L", "1,480 L"]
  expect tab.texts(css(".entry > *")) == [
    "Sep 7, 2021",
    "Pressed 1,480 L from North Slope into Tank 3",
    "The first harvest in this book.",
  ]
  wait(700ms)
  tab.click("Pause")
  wait(5s)
  expect tab.texts(timeline_sentence) == ["Pressed 3,150 L from River Flat into Tank 2"]
  tab.click("Previous entry")
  expect tab.texts(totals) == ["2,200 L", "0 L", "0 L", "2,200 L"]
}

test "the slider interrupts a replay" {
  tab = open_tab("/")
  tab.click("Replay")
  tab.type("Entry in the book", "8")
  wait(5s)
  expect tab.texts(timeline_sentence) == ["Lost 70 L from Tank 3 to lees"]
  expect tab.texts(totals) == ["14,580 L", "0 L", "70 L", "14,510 L"]
}

test "a replay stops by itself at the end" {
  tab = open_tab("/")
  tab.type("Entry in the book", "308")
  tab.click("Play")
  wait(5s)
  expect tab.is_visible("Replay") and tab.value("Entry in the book") == "311"
}

test "the page fits a phone, where a tap brings the details into sight" {
  set_time_limit(120s)
  tab = open_tab("/")
  tab.resize(360, 740)
  expect not tab.overflows_horizontally(css("html"))
  click_plot(tab, "Windmill")
  wait(1s)
  expect 0.0 <= tab.bounding_box(css("#inspector h2")).y < 100.0
  expect not tab.overflows_horizontally(css("html"))
}

test "no run of clicks, keys and reloads breaks the page" {
  set_time_limit(5m)
  open_tab("/").run_random_steps(60)
}

test "the timeline, the hose and the journey are drawn from the entry that's shown" {
  tab = open_book_of(small_book)

  // After the fourth of eight entries, 400 of the book's 1,600 L have been bottled or lost.
  expect attribute_of(tab, ".track .lost", "d").contains("H42.86V75.0")
  expect attribute_of(tab, ".track .in-cellar", "d").contains("H42.86V37.5H57.14V0.0")
  expect attribute_of(tab, ".track .bottled", "d").contains("H100.00V71.9")

  // This entry goes from the top of Tank 1 to the top of the keg, and is mostly Stone Terrace.
  tab.type("Entry in the book", "5")
  hose = attribute_of(tab, ".hose", "d").replace(".0", "")
  expect hose.starts_with("M54 21C") and hose.ends_with(" 398 252")
  expect attribute_of(tab, ".hose", "stroke") == "#ae8fd6"
  expect attribute_of(tab, "#journey .future", "x") == "690.5"
}

test "each bar is as long as its figure says" {
  set_time_limit(120s)
  tab = open_book_of(small_book)
  expect attribute_of(tab, ".column:last-child i", "style") == "height: 1.8rem;"

  // Stone Terrace makes €4,550 a hectare, and half of the axis is Chapel Hill's €8,032.
  expect attribute_of(tab, "#league tr:nth-child(2) .axis i", "style") == "width: 28%;"

  tab.click("Chapel Hill: 50.0%")
  expect tab.texts(css("#destinations summary b"))[..2] == ["€3,200", "€1,600"]
  expect attribute_of(tab, "#destinations .in-cellar i", "style") == "width: 51%;"
  tab.click(css("summary .name", text: "Lost"))
  expect tab.texts(css("details.lost .part small")) == ["12 L", "80 L", "0 L"]

  tab.click("Red 2023")
  expect attribute_of(tab, "#checks .missed i", "style") == "width: 80%;"
  expect attribute_of(tab, "#checks .missed u", "style") == "left: 85%;"
}

// This wine is 84.49% Chapel Hill, and 89.50% Syrah from 2023.
test "everything that a label names is judged, and only a true near miss is called one" {
  tab = open_book_of("""
    2022-09-01 press 31.5 L from Windmill into Keg costing 0
    2023-09-01 press 253.47 L from Chapel Hill into Keg costing 0
    2023-09-01 press 15.03 L from Stone Terrace into Keg costing 0
    2023-10-01 bottle all from Keg as "Red" at €9 naming Syrah, 2023, Chapel Hill, Mourvèdre
    """)
  tab.type("Threshold for a plot", "85")
  tab.click("Red 2023")
  expect tab.texts(wine_verdicts) == [
    "Syrah and Mourvèdre 100.00% meets 85%",
    "Syrah 89.50% meets 5%",
    "2023 89.50% misses 90%",
    "Chapel Hill 84.49% misses 85%",
    "Mourvèdre 10.50% meets 5%",
  ]
  expect tab.texts(css("#checks small")) == ["That rounds to 90%, but rounding doesn't count."]
}

const controls = ":is(button, input, select, textarea, summary, [role=button]):not(:disabled)"

// Goes forward from `start`, and returns how many controls get the focus before it leaves `area`.
// A textarea may keep Tab for itself until Escape is pressed.
fn controls_reached(tab: BrowserTab, area: Str, start: Str) -> Int {
  tab.focus(start)
  var reached = 0
  for _ in 0..200 {
    if tab.count(css("{area} :focus")) == 0 or (reached > 0 and tab.is_focused(start)) { break }
    reached += tab.count(css("{controls}:focus"))
    if tab.count(css("textarea:focus")) == 1 { tab.press("escape") }
    tab.press("tab")
  }

  reached
}

fn controls_shown(tab: BrowserTab, area: Str) -> Int {
  tab.bounding_boxes(css("{area} {controls}")).count(box => box.width > 0.0)
}

test "Tab reaches every control, on the page and in the editor" {
  set_time_limit(120s)
  tab = open_book_of(small_book)
  tab.click("Chapel Hill: 50.0%")
  for name in ["Red", "Reserve"] { tab.click(css("summary .name", text: name)) }
  expect controls_reached(tab, ".page", "Edit your book") == controls_shown(tab, ".page")

  tab.click("Edit your book")
  in_editor = controls_shown(tab, "dialog")
  expect controls_reached(tab, "dialog", draft_field) == in_editor
}

test "a wine that's called after a plot or a grape is held to it, though only its year is listed" {
  tab = open_book_of("""
    2027-09-01 press 150 L from Chapel Hill into Keg costing 0
    2027-09-01 press 150 L from Long Field into Keg costing 0
    2028-03-01 bottle all from Keg as "Chapel Hill Syrah" at €30 naming 2027
    """)
  expect tab.texts(css("#rack-summary")) == ["1 of 1 misses a labeling threshold"]
  tab.click("Chapel Hill Syrah 2027")
  expect tab.texts(wine_verdicts)
    == ["2027 100.00% meets 90%", "Chapel Hill 50.00% misses 95%", "Syrah 50.00% misses 85%"]
}

// A third of the 0.6 L is lost, and the balance shows 1 L as pressed and in the cellar.
test "a small harvest's bars are its true shares, and not its rounded liters" {
  tab = open_book_of("""
    2024-09-01 press 0.6 L from Windmill into Keg costing 0
    2024-09-02 lose 0.2 L from Keg to lees
    """)
  tab.click("Windmill: 100%")
  expect attribute_of(tab, "#destinations .in-cellar i", "style") == "width: 66.7%;"
  expect attribute_of(tab, "#destinations .lost summary i", "style") == "width: 33.3%;"
}

fn bar_length(tab: BrowserTab, line: Str) -> F64 {
  style = attribute_of(tab, "#destinations > {line} .rail i", "style")
  style.replace("width: ", "").replace("%;", "").to_float() else panic("{style} isn't a width")
}

test "the bars of where a drawn book's juice went are the model's shares" {
  set_time_limit(120s)
  turns = drawn_books.draw(each(1, 2, 3), 20)
  winery = turns[turns.size - 1].winery
  tab = open_book_of(turns.map(it => it.line).join("\n"))
  for (plot, _) in model.grapes {
    pressed = winery.pressed.milliliters_of(plot).to_float()
    if pressed == 0.0 { continue }
    click_plot(tab, plot)
    wines = tab.count(css("#destinations > details:not(.lost)"))
    var bottled = 0.0
    for wine in 1..=wines {
      bottled += bar_length(tab, "details:nth-of-type({wine}) > summary")
    }

    // Each bar is drawn to the nearest tenth of a percent.
    for (length, bars, liquid) in [
      (bottled, wines, winery.bottled),
      (bar_length(tab, ".lost > summary"), 1, winery.lost),
      (bar_length(tab, ".in-cellar"), 1, winery.in_cellar()),
    ] {
      share = 100.0 * liquid.milliliters_of(plot).to_float() / pressed
      expect (length - share).abs() <= 0.05 * F64(bars) + 1e-9
    }
  }
}

fn blend_of(syrah: Str, grenache: Str, mourvedre: Str?, label: Str) -> Text {
  var book = """
    2027-09-01 press {syrah} L from Chapel Hill into Tank 4 costing 0
    2027-09-01 press {grenache} L from Old Vines into Tank 4 costing 0

    """
  if mourvedre is some(liters) {
    book += "2027-09-01 press {liters} L from Windmill into Tank 4 costing 0\n"
  }

  book + "2028-03-01 bottle all from Tank 4 as {label}"
}

// Returns the verdicts on a book's only wine, after a "!" if its bottle has one.
fn verdicts_on(tab: BrowserTab) -> List<Text> {
  if tab.count(css("#checks")) == 0 { tab.click(css(".bottle")) }
  tab.texts(css(".bottle text, #checks .verdict"))
}

test "an honest blend passes, whether its grapes are in its name or listed" {
  label = each(`"Syrah-Grenache" at €12`, `"Red" at €12 naming Syrah, Grenache`)
  expect verdicts_on(open_book_of(blend_of("450", "300", none, label)))
    == ["Syrah and Grenache 100.00% meets 85%", "Syrah 60.00% meets 5%", "Grenache 40.00% meets 5%"]
}

test "a blend's chart has each grape's own figure, and not that of the grapes together" {
  tab = open_book_of(blend_of("500", "200", "50", `"Red" at €12 naming Syrah, Grenache, Cinsault`))
  tab.click(css(".bottle"))
  expect tab.texts(css("#by-grape b")) == ["66.66%", "26.66%", "6.7%", "0.00%", "–", "–"]
}

test "a grape that's named twice is no blend" {
  tab = open_book_of(blend_of("450", "300", none, `"Syrah" at €12 naming Syrah, Syrah`))
  expect verdicts_on(tab) == ["!", "Syrah 60.00% misses 85%"]
}

fn syrah_grenache(syrah: Str, grenache: Str, mourvedre: Str) -> BrowserTab {
  open_book_of(blend_of(syrah, grenache, mourvedre, `"Syrah-Grenache" at €12`))
}

test "a blend that's exactly at both thresholds passes, and no slider moves the 5%" {
  tab = syrah_grenache("600", "37.5", "112.5")
  each_grape: List<Text> = ["Syrah 80.00% meets 5%", "Grenache 5.00% meets 5%"]
  expect verdicts_on(tab) == ["Syrah and Grenache 85.00% meets 85%"] + each_grape
  for name in ["a plot", "a grape", "a year"] { tab.type("Threshold for {name}", "86") }
  expect verdicts_on(tab) == ["!", "Syrah and Grenache 85.00% misses 86%"] + each_grape
}

test "a blend misses if one grape is a milliliter short of 5%" {
  expect verdicts_on(syrah_grenache("600.001", "37.499", "112.5")) == [
    "!",
    "Syrah and Grenache 85.00% meets 85%",
    "Syrah 80.00% meets 5%",
    "Grenache 4.99% misses 5%",
  ]
}

test "a blend misses if its grapes together are a milliliter short of 85%" {
  expect verdicts_on(syrah_grenache("599.999", "37.5", "112.501")) == [
    "!",
    "Syrah and Grenache 84.99% misses 85%",
    "Syrah 79.99% meets 5%",
    "Grenache 5.00% meets 5%",
  ]
}

fn wine_of_2026(label: Str) -> BrowserTab {
  open_book_of("""
    2026-09-01 press 750 L from Chapel Hill into Tank 4 costing 0
    2028-03-01 bottle all from Tank 4 as {label}
    """)
}

fn title_and_year(tab: BrowserTab) -> List<Text> {
  tab.texts(css("#inspector h2")) + tab.texts(css(".bottle > span"))
}

test "a year in a wine's name is checked, and is the one that its bottle shows" {
  tab = wine_of_2026(`"Red 2027" at €12`)
  expect verdicts_on(tab) == ["!", "2027 0.00% misses 90%"]
  expect title_and_year(tab) == ["Red 2027", "’27"]
}

test "listing the true year doesn't excuse a false one in the name" {
  tab = wine_of_2026(`"Red 2027" at €12 naming 2026`)
  expect verdicts_on(tab) == ["!", "2026 100.00% meets 90%", "2027 0.00% misses 90%"]
  expect title_and_year(tab) == ["Red 2027", "’27"]
}

test "a year that's both in the name and listed is checked once" {
  tab = wine_of_2026(`"Red 2026" at €12 naming 2026`)
  expect verdicts_on(tab) == ["2026 100.00% meets 90%"]
  expect title_and_year(tab) == ["Red 2026", "’26"]
}

// A drawn book's fifteenth line is the first of a new year.
test "a drawn book fits the window, on a phone and on a desk" {
  set_time_limit(120s)
  tab = open_book_of(drawn_books.draw(1, each(1, 15, 16, 40)).map(it => it.line).join("\n"))
  for width in [360, 800, 1280] {
    tab.resize(width, 740)
    expect not tab.overflows_horizontally(css("html"))
  }
}

// The verdicts on a wine's label, as the page gives them.
import test_tabs { BrowserTab, css }
import ../page_helpers { open_book_of, wine_verdicts }

with test_tabs

// This wine is 84.49% Chapel Hill, and 89.50% Syrah from 2023.
test "everything that a label names is judged, and only a true near miss is called one" {
  tab = open_book_of("""
    2022-09-01 press 31.5 L from Windmill into Keg costing 0
    2023-09-01 press 253.47 L from Chapel Hill into Keg costing 0
    2023-09-01 press 15.03 L from Stone Terrace into Keg costing 0
    2023-10-01 bottle all from Keg as "Red" at €9 naming Syrah, 2023, Chapel Hill, Mourvèdre
    """)
  tab.type("Threshold for a plot", "85")
  tab.click("Red 2023")
  expect tab.texts(wine_verdicts) == [
    "Syrah and Mourvèdre 100.00% meets 85%",
    "Syrah 89.50% meets 5%",
    "2023 89.50% misses 90%",
    "Chapel Hill 84.49% misses 85%",
    "Mourvèdre 10.50% meets 5%",
  ]
  expect tab.texts(css("#checks small")) == ["That rounds to 90%, but rounding doesn't count."]
}

test "a wine that's called after a plot or a grape is held to it, though only its year is listed" {
  tab = open_book_of("""
    2027-09-01 press 150 L from Chapel Hill into Keg costing 0
    2027-09-01 press 150 L from Long Field into Keg costing 0
    2028-03-01 bottle all from Keg as "Chapel Hill Syrah" at €30 naming 2027
    """)
  expect tab.texts(css("#rack-summary")) == ["1 of 1 misses a labeling threshold"]
  tab.click("Chapel Hill Syrah 2027")
  expect tab.texts(wine_verdicts)
    == ["2027 100.00% meets 90%", "Chapel Hill 50.00% misses 95%", "Syrah 50.00% misses 85%"]
}

fn blend_of(syrah: Str, grenache: Str, mourvedre: Str?, label: Str) -> Text {
  var book = """
    2027-09-01 press {syrah} L from Chapel Hill into Tank 4 costing 0
    2027-09-01 press {grenache} L from Old Vines into Tank 4 costing 0

    """
  if mourvedre is some(liters) {
    book += "2027-09-01 press {liters} L from Windmill into Tank 4 costing 0\n"
  }

  book + "2028-03-01 bottle all from Tank 4 as {label}"
}

// Returns the verdicts on a book's only wine, after a "!" if its bottle has one.
fn mark_and_verdicts(tab: BrowserTab) -> List<Text> {
  if tab.count(css("#checks")) == 0 { tab.click(css(".bottle")) }
  tab.texts(css(".bottle text, #checks .verdict"))
}

test "an honest blend passes, whether its grapes are in its name or listed" {
  label = each(`"Syrah-Grenache" at €12`, `"Red" at €12 naming Syrah, Grenache`)
  expect mark_and_verdicts(open_book_of(blend_of("450", "300", none, label)))
    == ["Syrah and Grenache 100.00% meets 85%", "Syrah 60.00% meets 5%", "Grenache 40.00% meets 5%"]
}

test "a blend's chart has each grape's own figure, and not that of the grapes together" {
  tab = open_book_of(blend_of("500", "200", "50", `"Red" at €12 naming Syrah, Grenache, Cinsault`))
  tab.click(css(".bottle"))
  expect tab.texts(css("#by-grape b")) == ["66.66%", "26.66%", "6.7%", "0.00%", "–", "–"]
}

test "a grape that's named twice is no blend" {
  tab = open_book_of(blend_of("450", "300", none, `"Syrah" at €12 naming Syrah, Syrah`))
  expect mark_and_verdicts(tab) == ["!", "Syrah 60.00% misses 85%"]
}

fn syrah_grenache(syrah: Str, grenache: Str, mourvedre: Str) -> BrowserTab {
  open_book_of(blend_of(syrah, grenache, mourvedre, `"Syrah-Grenache" at €12`))
}

test "a blend that's exactly at both thresholds passes, and no slider moves the 5%" {
  tab = syrah_grenache("600", "37.5", "112.5")
  each_grape: List<Text> = ["Syrah 80.00% meets 5%", "Grenache 5.00% meets 5%"]
  expect mark_and_verdicts(tab) == ["Syrah and Grenache 85.00% meets 85%"] + each_grape
  for name in ["a plot", "a grape", "a year"] { tab.type("Threshold for {name}", "86") }
  expect mark_and_verdicts(tab) == ["!", "Syrah and Grenache 85.00% misses 86%"] + each_grape
}

test "a blend misses if one grape is a milliliter short of 5%" {
  expect mark_and_verdicts(syrah_grenache("600.001", "37.499", "112.5")) == [
    "!",
    "Syrah and Grenache 85.00% meets 85%",
    "Syrah 80.00% meets 5%",
    "Grenache 4.99% misses 5%",
  ]
}

test "a blend misses if its grapes together are a milliliter short of 85%" {
  expect mark_and_verdicts(syrah_grenache("599.999", "37.5", "112.501")) == [
    "!",
    "Syrah and Grenache 84.99% misses 85%",
    "Syrah 79.99% meets 5%",
    "Grenache 5.00% meets 5%",
  ]
}

test "a blend that's named after a plot is marked just while that plot's verdict misses" {
  tab = open_book_of("""
    2027-09-01 press 450 L from Chapel Hill into Tank 4 costing €4500
    2027-09-01 press 300 L from Old Vines into Tank 4 costing €1500
    2028-03-01 bottle all from Tank 4 as "Chapel Hill Syrah-Grenache 2027" at €12
    """)
  expect mark_and_verdicts(tab) == [
    "!",
    "Syrah and Grenache 100.00% meets 85%",
    "Chapel Hill 60.00% misses 95%",
    "Syrah 60.00% meets 5%",
    "Grenache 40.00% meets 5%",
    "2027 100.00% meets 90%",
  ]
  for (name, percent, is_marked) in [
    ("a plot", 61, true), ("a plot", 60, false), ("a grape", 100, false), ("a year", 100, false),
  ] {
    tab.type("Threshold for {name}", "{percent}")
    expect mark_and_verdicts(tab).has("!") == is_marked
  }
}

fn wine_of_2026(label: Str) -> BrowserTab {
  open_book_of("""
    2026-09-01 press 750 L from Chapel Hill into Tank 4 costing 0
    2028-03-01 bottle all from Tank 4 as {label}
    """)
}

fn title_and_year(tab: BrowserTab) -> List<Text> {
  tab.texts(css("#inspector h2")) + tab.texts(css(".bottle > span"))
}

test "a year in a wine's name is checked, and is the one that its bottle shows" {
  tab = wine_of_2026(`"Red 2027" at €12`)
  expect mark_and_verdicts(tab) == ["!", "2027 0.00% misses 90%"]
  expect title_and_year(tab) == ["Red 2027", "’27"]
}

test "listing the true year doesn't excuse a false one in the name" {
  tab = wine_of_2026(`"Red 2027" at €12 naming 2026`)
  expect mark_and_verdicts(tab) == ["!", "2026 100.00% meets 90%", "2027 0.00% misses 90%"]
  expect title_and_year(tab) == ["Red 2027", "’27"]
}

test "a year that's both in the name and listed is checked once" {
  tab = wine_of_2026(`"Red 2026" at €12 naming 2026`)
  expect mark_and_verdicts(tab) == ["2026 100.00% meets 90%"]
  expect title_and_year(tab) == ["Red 2026", "’26"]
}

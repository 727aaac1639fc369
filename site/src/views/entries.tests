import random
import test_tabs { BrowserTab, css, open_tab, wait }
import ../estate { Vessel }
import ../page_helpers { click_plot, click_vessel, open_book_of, timeline_sentence, wine_verdicts }
import ../samples { hail_book }

with test_tabs

const sentences = css("#entries .sentence")

// The tank had 1,600 L, and 1,599.75 L of that was bottled.
test "the book narrows to a wine's own entries, with the liters that reached its bottles" {
  tab = open_tab("/")
  tab.click("Viognier 2024")
  expect tab.texts(sentences) == [
    "Pressed 1,420 L from North Slope into Tank 3",
    "Pressed 610 L from Almond Grove into Tank 7",
    "Moved 240 L from Tank 7 into Tank 3",
    "Filled 2,133 bottles of Viognier from Tank 3",
  ]
  expect tab.texts(css("#entries tbody td:last-child")) == ["1,360 L", "240 L", "240 L", "1,600 L"]
}

test "a search finds the family's notes, and an entry leads to its day" {
  tab = open_tab("/")
  tab.type("Search the book", "hoop")
  wait(1s)
  expect tab.texts(sentences) == ["Lost 130 L from Barrel 3 to spillage"]
  tab.click("Apr 9, 2024")
  expect tab.texts(css(".vessel[aria-label='Barrel 3'] .amount")) == ["470 L"]
  tab.click("Next entry")
  expect tab.texts(timeline_sentence) == ["Filled up Barrel 3 with 130 L from Old Cask"]
}

test "a new focus starts at the first page of its entries" {
  tab = open_tab("/")
  tab.click(css("#entries nav button", text: "2"))
  expect tab.texts(sentences)[0] == "Lost 28.8 L from Tank 7 to lees"
  click_plot(tab, "Windmill")
  expect tab.texts(sentences)[0] == "Pressed 1,040 L from Windmill into Tank 6"
}

test "the book's table has each write-off in its place, for whatever bears its cost" {
  set_time_limit(120s)
  tab = open_book_of("{hail_book}\n2028-09-01 write off €12.50 on Old Vines")
  all: List<Text> = [
    "Wrote off €1,000 on Windmill",
    "Pressed 1,500 L from Windmill into Tank 6",
    "Filled 1,000 bottles of Red from Tank 6",
    "Wrote off €12.50 on Old Vines",
  ]
  expect tab.texts(sentences) == all
  expect tab.texts(css("#entries tbody td:last-child")) == ["0 L", "1,500 L", "750 L", "0 L"]
  click_plot(tab, "Windmill")
  expect tab.texts(sentences) == all[..3] and tab.count(css("#journey .event")) == 2
  expect tab.texts(css("#entries hgroup p"))
    == ["Every entry that carried some of Windmill, and its write-offs"]
  tab.click("Red, bottled 2028")
  expect tab.texts(sentences) == all[1..3]
  click_vessel(tab, "Tank 6")
  expect tab.texts(sentences) == all[1..2]
}

// Returns how many entries are found.
fn search(tab: BrowserTab, typed: Str) -> Int {
  tab.type("Search the book", typed)
  wait(1s)
  if tab.count(sentences) == 0 { return 0 }
  footer = tab.texts(css("#entries > :last-child"))[0]
  footer.cut_text(" of ").1?.words().list().first()?.to_int() else panic("no count in {footer}")
}

// These counts are the owner's.
test "a vessel's name is searched for whole, and other words as they're typed" {
  set_time_limit(120s)
  tab = open_tab("/")
  expect search(tab, "Tank 1") == 37
  expect tab.texts(sentences)[0] == "Pressed 930 L from Stone Terrace into Tank 1"
  for (typed, count) in [
    ("tank 1", 37), ("Barrel 2", 31), ("Tank 1 lees", 11), ("lees Tank 1", 11), ("tank", 216),
    ("Keg", 51), ("hoop", 1),
  ] {
    expect (typed, search(tab, typed)) == (typed, count)
  }
}

// Returns notes that name a vessel, and notes that only seem to.
fn notes_on(name: Str) -> (List<Text>, List<Text>) {
  (first, last) = name.cut(' ')
  apart: List<Text> = if last is some(word) {
    ["{word} {first}", "{first}. {word}"]
  } else {
    ["K eg"]
  }

  (
    ["{name}", "({name.upper_ascii()})", "{name}'s tap", "{name.replace(" ", "  ")}, 2 days"],
    apart
      + ["{name}0", "{name}é", "Big{name}"]
      + if name.ends_with("1") { ["{name},250 L"] } else { [] },
  )
}

test "a search finds just the entries that name each of its vessels and have its other words" {
  set_time_limit(120s)
  var dice = random.new(each(1, 2)), book = "", entries = List<(List<Vessel>, Text)>()
  for noted in Vessel.all {
    (naming, seeming) = notes_on(noted.label)
    for note in naming + seeming {
      (into, plot) = (Vessel.all[dice.below(13)], ["Windmill", "Old Vines"][dice.below(2)])
      book += "2024-01-23 press 4.567 L from {plot} into {into.label} costing 0  # {note}\n"
      entries.push((if naming.has(note) { [into, noted] } else { [into] }, plot))
    }
  }

  tab = open_book_of(book)
  for vessel in Vessel.all {
    (name, other) = (vessel.label, Vessel.all[dice.below(13)])
    naming = entries.filter(it => it.0.has(vessel))
    for (typed, count) in [
      (name.lower_ascii(), naming.size),
      (" {name.upper_ascii().replace(" ", "  ")} windm", naming.count(it => it.1 == "Windmill")),
      ("vines {name} 567", naming.count(it => it.1 == "Old Vines")),
      ("{other.label} {name}", naming.count(it => it.0.has(other))),
      ("{name} nowhere", 0),
    ] {
      expect (typed, search(tab, typed)) == (typed, count)
    }
  }
}

test "a search for a vessel that no entry names can be cleared" {
  tab = open_tab("/")
  tab.click("Viognier 2024")
  expect search(tab, "Tank 1") == 0 and tab.is_visible("No results")
  tab.click("Clear filters")
  expect tab.count(sentences) == 4 and tab.value("Search the book") == ""
}

test "a label reads a name past its numbers and marks, and a search doesn't" {
  set_time_limit(120s)
  tab = open_book_of("""
    2027-09-01 press 300 L from Old Vines into Tank 6 costing €900  # Not the old, cask wine.
    2027-09-02 move 150 L from Tank 6 into Old Cask
    2028-03-01 bottle all from Tank 6 as "Keg Old 7 Vines-2027" at €9
    """)
  all = tab.texts(sentences)
  expect all.map(it => Text(it.cut(' ').0)) == ["Pressed", "Moved", "Filled"]
  for (typed, found) in [
    ("Keg", all[2..]),
    ("Old Cask", all[1..2]),
    ("cask", all[..2]),
    ("Tank 7", all[..0]),
  ] {
    expect search(tab, typed) == found.size and tab.texts(sentences) == found
  }

  tab.click(css(".bottle"))
  expect tab.texts(wine_verdicts) == ["Old Vines 100.00% meets 95%", "2027 100.00% meets 90%"]
}

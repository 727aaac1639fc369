// The family's figures here are the plain model's (see agreement.tests).
import test_tabs { BrowserTab, css, open_tab }
import ../drawn_books
import ../estate { Plot }
import ../page_helpers { money, open_book_of }

with test_tabs

test "the plots are ranked by their profit a hectare" {
  tab = open_tab("/")
  expect tab.texts(css("#league .row-link")).join(", ")
    == "Chapel Hill, Old Vines, North Slope, Long Field, River Flat, Windmill, Almond Grove, Stone Terrace"
  expect tab.texts(css("#league tbody tr:last-child > *"))
    == ["Stone Terrace", "4,146 L", "€8.91", "€36,933", "€67,305", "−€30,372", "−€75,930"]
  expect tab.texts(css("#league thead th"))
    == ["Plot", "Bottled", "A liter earns", "Earned", "Cost to grow", "Profit", "Profit a hectare"]
  expect tab.texts(css("#league .amount")) == [
    "+€287,654", "+€130,967", "+€115,634", "+€70,431", "+€36,150", "+€29,405", "−€22,253",
    "−€75,930",
  ]
}

test "a column sorts by its numbers, and a row puts its plot in focus" {
  tab = open_tab("/")
  tab.click("Earned")
  expect tab.texts(css("#league .row-link"))[..2] == ["Almond Grove", "Stone Terrace"]
  tab.click(css("#league .row-link", text: "Windmill"))
  expect tab.texts(css("#inspector h2")) == ["Windmill"]
}

test "before any bottling, no plot has a price for a liter" {
  tab = open_tab("/")
  tab.type("Entry in the book", "0")
  expect tab.texts(css("#league tbody tr:first-child > *"))[1..]
    == ["0 L", "–", "€0", "€0", "€0", "€0"]
}

// What a liter earns, in the order of `Plot.all`.
fn liter_prices(tab: BrowserTab) -> List<Text> {
  names = tab.texts(css("#league .row-link"))
  prices = tab.texts(css("#league tbody tr > :nth-child(3)"))
  Plot.all.map(plot => prices[names.find(plot.label) else panic("every plot has a row")])
}

test "a liter of the family's plots earns what the model says" {
  expect liter_prices(open_tab("/"))
    == ["€32.53", "€8.91", "€25.84", "€8.90", "€14.57", "€6.96", "€16.82", "€10.02"]
}

// These figures are the owner's. Windmill has 1.2 mL in the Red.
test "a liter of a plot with only a trace in bottles earns what those wines do" {
  tab = open_book_of("""
    2027-09-01 press 1000 L from Chapel Hill into Tank 6 costing €5000
    2027-09-01 press 0.002 L from Windmill into Tank 6 costing €1
    2028-03-01 bottle 600 L from Tank 6 as "Red" at €34.92
    2028-04-01 bottle all from Tank 6 as "House" at €7.50
    """)
  expect liter_prices(tab) == ["€31.94", "–", "–", "–", "€31.94", "–", "–", "–"]
  tab.type("Entry in the book", "2")
  expect liter_prices(tab) == ["€46.56", "–", "–", "–", "€46.56", "–", "–", "–"]
}

// After 60 rounds, the trace is too faint for a float.
test "a liter earns the model's exact average, however faint the trace" {
  set_time_limit(120s)
  rounds = each(0, 1, 2, 4, 60)
  turns = drawn_books.draw_traces(u32(rounds), rounds)
  tab = open_book_of(turns.map(it => it.line).join("\n"))
  for turn in reverse turns[turns.size - 6..] {
    cents = Plot.all.map(plot => turn.winery.liter_earns(plot.label))
    expect liter_prices(tab) == cents.map(it => it.map(sum => "€{Euros.units(sum)}") else "–")
    tab.click("Previous entry")
  }
}

test "a gift counts toward what a liter earns, and a write-off only toward the cost" {
  tab = open_book_of("""
    2027-09-01 press 300 L from Windmill into Keg costing €900
    2028-03-01 bottle 75 L from Keg as "Gift" at €0
    2028-03-02 write off €500 on Windmill
    2028-04-01 bottle 225 L from Keg as "Red" at €10
    """)
  for step, expected in [("–", "€0"), ("€0.00", "€225"), ("€0.00", "€725"), ("€10.00", "€1,400")] {
    tab.type("Entry in the book", "{step}")
    expect liter_prices(tab)[Int(Plot.windmill)] == expected.0 and tab.texts(money)[1] == expected.1
  }
}

import ./history

fn prices_of(book: Str) -> List<Euros?> {
  after_each(bottling.find_all(history.replay(book))).map(it => it.by_plot.get(:windmill))
}

// The eight bottles hold 6 L and sell for €80.01, which is €13.335 a liter.
test "half a cent is rounded up, even for a plot that's a third of each wine" {
  expect prices_of("""
    2024-09-01 press 100 L from Windmill into Keg costing 0
    2024-09-01 press 200 L from Old Vines into Keg costing 0
    2024-09-02 bottle 5.25 L from Keg as "Red" at €10
    2024-09-02 bottle 0.75 L from Keg as "Red" at €10.01
    """)
    == [13.33, 13.34]
}

test "a plot has no price until it's in a wine, and wine that's given away counts" {
  expect prices_of("""
    2024-09-01 press 3 L from Old Vines into Keg costing 0
    2024-09-01 bottle all from Keg as "Red" at €10
    2024-09-02 press 3 L from Windmill into Keg costing 0
    2024-09-02 bottle 0.75 L from Keg as "Gift" at €0
    2024-09-02 bottle all from Keg as "Red" at €1000000
    """)
    == [none, 0.00, 1_000_000.00]
}

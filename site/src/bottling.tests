fn earnings_from(book: Str) -> List<Euros> {
  find_all(history.replay(book)).flat_map(wine => wine.earnings.map(it => it.euros))
}

// The exact shares are 14 2/7, 28 4/7 and 57 1/7 cents.
test "a cent that can't be shared goes to the harvest that rounding cost the most" {
  expect earnings_from("""
    2024-09-01 press 1 L from Windmill into Keg costing 0
    2024-09-01 press 2 L from Old Vines into Keg costing 0
    2024-09-01 press 4 L from Long Field into Keg costing 0
    2024-09-02 bottle 0.75 L from Keg as "Red" at €1
    """)
    == [0.14, 0.29, 0.57]
}

test "the largest sale that a book can have is shared to the cent" {
  expect earnings_from("""
    2024-09-01 press 0.001 L from Windmill into Tank 1 costing 0
    2024-09-01 press 7999.999 L from Old Vines into Tank 1 costing 0
    2024-09-02 bottle all from Tank 1 as "Red" at €1000000
    """)
    == [1333.25, 10_665_998_666.75]
}

test "a wine that's given away earns nothing" {
  expect earnings_from("""
    2024-09-01 press 3 L from Windmill into Keg costing 0
    2024-09-02 bottle all from Keg as "Gift" at €0
    """)
    == [0.00]
}

test "wines share a shelf only if they have the very same name" {
  steps = history.replay("""
    2024-09-01 press 3 L from Windmill into Keg costing 0
    2024-09-02 bottle 0.75 L from Keg as "Family Red" at €1
    2024-09-03 bottle 0.75 L from Keg as "Family Reserve" at €1
    2024-09-04 bottle 0.75 L from Keg as "Family Red" at €2
    """)
  found = shelves(find_all(steps))
  expect found.map(it => it.name) == ["Family Red", "Family Reserve"]
  expect found[0].bottlings.map(it => it.step) == [1, 3]
}

// Viognier 2023 is 84.96% Viognier, and Viognier 2024 is exactly 85%.
test "five of the family's wines miss a threshold" {
  bottlings = find_all(history.replay(history.verdier_book))
  expect bottlings.filter(it => it.misses(Thresholds {})).map(it => it.title())
    == ["Chapel Hill 2022", "Viognier 2023", "Old Vines 2023", "Rosé 2024", "Family Red 2024"]
}

import ./samples { is_near, small_book }

fn liters_along(focus: Focus, position: Int) -> List<(Int, Text)> {
  follow(focus, history.replay(small_book), position).map(it => (it.step, it.liters().to_fixed(1)))
}

test "a wine is followed back to its pressings" {
  expect liters_along(:wine(7), 7)
    == [(0, "60.0"), (1, "15.0"), (4, "75.0"), (5, "150.0"), (7, "150.0")]
}

test "a plot is followed through its losses too" {
  expect liters_along(:origin(:plot(:windmill)), 7)
    == [(1, "200.0"), (2, "20.0"), (3, "60.0"), (5, "30.0"), (6, "3.0"), (7, "15.0")]
}

test "a trail has the entries that carried even a drop" {
  steps = history.replay("{small_book}\n2025-04-01 lose 0.001 L from Keg to spillage")
  expect follow(:origin(:plot(:windmill)), steps, 8).map(it => it.step) == [1, 2, 3, 5, 6, 7, 8]
}

test "a vessel is followed back from the moment that's shown" {
  expect liters_along(:vessel(:tank_1), 3) == [(0, "480.0"), (1, "120.0")]
  expect liters_along(:vessel(:keg), 3) == []
}

test "a vessel's stays add up what came and went" {
  steps = history.replay(small_book)
  stays = stays_in(:tank_1, follow(:wine(7), steps, 7), steps)
  expect stays.map(it => it.by_plot.sum().to_fixed(1)) == ["60.0", "75.0", "150.0", "0.0"]
}

// Going back uses only the entries' volumes, so it's a separate check of every blend on the way.
test "following each of the family's wines back finds the mixture that was carried forward" {
  steps = history.replay(history.verdier_book)
  for index, step in steps {
    if step.moved().to is not :bottles(_) { continue }
    legs = follow(:wine(index), steps, index)
    for harvest, liters in Tally.of(step.moved().wine).by_harvest {
      pressings =
        legs.filter(it => steps[it.step].moved().from is :press(pressed, _) and pressed == harvest)
      expect is_near(pressings.sum(it => it.liters()), liters)
    }
  }
}

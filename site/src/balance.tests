import sim
import tasks

expect Balance.rounded(10_000, 3400, 3300, 3300)
  == Balance { pressed: 10, bottled: 4, lost: 3, in_cellar: 3 }

expect Balance.rounded(0, 0, 0, 0).pressed == 0

test "each rounded figure is within a liter and a half of the truth" (
  bottled: u32,
  lost: u32,
  held: u32,
) {
  pressed = Int(bottled) + lost + held
  shown = Balance.rounded(pressed, bottled, lost, held)
  expect (shown.pressed * liter - pressed).abs() <= 500
  for (figure, truth) in [(shown.bottled, bottled), (shown.lost, lost), (shown.in_cellar, held)] {
    expect (figure * liter - truth).abs() <= 1500
  }
}

fn is_accepted(pressed: Int) -> Bool {
  _ = tasks.isolated(() => Balance.rounded(pressed, 3000, 2000, 1000)) catch _ { return false }
  true
}

test "figures that don't add up are refused, and not rounded into looking right" {
  sim.allow_panics(2)
  expect [5997, 5998, 6002, 6003].map(it => is_accepted(it)) == [false, true, true, false]
}

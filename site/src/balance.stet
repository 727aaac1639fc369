// Liters pressed, bottled, lost and in the cellar, in whole liters that still add up.
import ./cellar { Cellar }
import ./estate { liter }

type WholeLiters = Decimal(0)

pub type Balance {
  pub readonly pressed: Int,
  pub readonly bottled: Int,
  pub readonly lost: Int,
  pub readonly in_cellar: Int,
}
  claim @pressed == @bottled + @lost + @in_cellar

// Takes milliliters. Rounding each figure by itself could make the sum look wrong by a liter, so
// the rounded total is shared among the three.
pub fn Balance.rounded(pressed: Int, bottled: Int, lost: Int, in_cellar: Int) -> Balance {
  liters = (pressed + liter / 2) / liter
  shares = WholeLiters.units(liters).split_by_weights([bottled, lost, in_cellar])
    else return Balance { pressed: 0, bottled: 0, lost: 0, in_cellar: 0 }
  Balance {
    pressed: liters,
    bottled: shares[0].units,
    lost: shares[1].units,
    in_cellar: shares[2].units,
  }
}

pub fn Balance.of(cellar: Cellar) -> Balance {
  Balance.rounded(cellar.pressed, cellar.bottled, cellar.lost, cellar.in_vessels())
}

expect Balance.rounded(10_000, 3400, 3300, 3300)
  == Balance { pressed: 10, bottled: 4, lost: 3, in_cellar: 3 }

expect Balance.rounded(0, 0, 0, 0).pressed == 0

test "each rounded figure is within a liter and a half of the truth" (
  bottled: u32,
  lost: u32,
  held: u32,
) {
  pressed = Int(bottled) + lost + held
  shown = Balance.rounded(pressed, bottled, lost, held)
  expect (shown.pressed * liter - pressed).abs() <= 500
  for (figure, truth) in [(shown.bottled, bottled), (shown.lost, lost), (shown.in_cellar, held)] {
    expect (figure * liter - truth).abs() <= 1500
  }
}

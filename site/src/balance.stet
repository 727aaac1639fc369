// Liters pressed, bottled, lost and in the cellar, in whole liters that still add up.
import ./cellar { Cellar }
import ./estate { liter }

type WholeLiters = Decimal(0)

pub type Balance {
  pub readonly pressed: Int,
  pub readonly bottled: Int,
  pub readonly lost: Int,
  pub readonly in_cellar: Int,
}
  claim @pressed == @bottled + @lost + @in_cellar

// Whether a balance shows these milliliters, each under its own name.
pub spec fn shows(balance: Balance, pressed: Int, bottled: Int, lost: Int, in_cellar: Int) -> Bool {
  gap = (pressed - bottled - lost - in_cellar).abs()
  (balance.pressed * 1000 - pressed).abs() <= 500
    and is_close(balance.bottled, bottled, gap)
    and is_close(balance.lost, lost, gap)
    and is_close(balance.in_cellar, in_cellar, gap)
}

// A figure is within a liter and a half of the truth, and none is never shown as some.
spec fn is_close(liters: Int, milliliters: Int, gap: Int) -> Bool {
  liters >= 0
    and (liters * 1000 - milliliters).abs() < 1500 + gap
    and if milliliters == 0 { liters == 0 }
}

// A plot's four figures are each rounded to a milliliter, which can leave them this far from adding
// up.
const widest_gap = 2

// Takes milliliters. Rounding each figure by itself could make the sum look wrong by a liter, so
// the rounded total is shared among the three. That would hide any wine that had gone missing, so
// the figures have to add up already.
pub fn Balance.rounded(pressed: Int, bottled: Int, lost: Int, in_cellar: Int) -> Balance {
  require pressed >= 0 and bottled >= 0 and lost >= 0 and in_cellar >= 0
  require (pressed - bottled - lost - in_cellar).abs() <= widest_gap
  claim shows(result, pressed, bottled, lost, in_cellar)

  liters = (pressed + liter / 2) / liter
  shares = WholeLiters.units(liters).split_by_weights([bottled, lost, in_cellar])
    else return Balance { pressed: 0, bottled: 0, lost: 0, in_cellar: 0 }
  proof share_is_close(shares[0].units, bottled, bottled + lost + in_cellar, pressed)
  proof share_is_close(shares[1].units, lost, bottled + lost + in_cellar, pressed)
  proof share_is_close(shares[2].units, in_cellar, bottled + lost + in_cellar, pressed)
  Balance {
    pressed: liters,
    bottled: shares[0].units,
    lost: shares[1].units,
    in_cellar: shares[2].units,
  }
}

// Sharing moves a figure by less than a liter, and rounding the total by at most half of one more.
proof fn share_is_close(share: Int, milliliters: Int, total: Int, pressed: Int) {
  spec liters = (pressed + 500) / 1000
  spec gap = (pressed - total).abs()

  require pressed >= 0 and 0 <= milliliters <= total
  require (share * total - liters * milliliters).abs() < total

  claim is_close(share, milliliters, gap)
}

pub fn Balance.of(cellar: Cellar) -> Balance {
  claim shows(result, cellar.pressed, cellar.bottled, cellar.lost, cellar.in_vessels())

  Balance.rounded(cellar.pressed, cellar.bottled, cellar.lost, cellar.in_vessels())
}

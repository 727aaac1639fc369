// What a liter of each plot earns: the average price of its wines, weighted by its liters in each.
//
// A plot may have only a trace in bottles, which any rounding of its liters or its sales would
// swamp. So this uses the exact mixtures, and only rounds the answer.
import big { Nat }
import ./bottling { Bottling }
import ./cellar { Euros }
import ./estate { Plot, bottle_size, liter }
import ./mixture { nat, to_common_multiple }

// The bottles that a plot's wine would fill, and the cents that they sold for. Both are the tops of
// fractions with the same bottom, which cancels out of their quotient.
data Sold { bottles: Nat = Nat.zero(), cents: Nat = Nat.zero() }

// The prices as they stood just after the bottling at `step`. A plot has none until it's in a wine.
pub data LiterPrices { step: Int, by_plot: Map<Plot, Euros> }

pub fn after_each(bottlings: [Bottling]) -> List<LiterPrices> {
  var prices = List<LiterPrices>(), sold = Map<Plot, Sold>(), bottom = nat(1)
  for bottling in bottlings {
    blend = bottling.wine.mixture
    (earlier_scale, scale) = to_common_multiple(bottom, blend.whole)
    bottom = bottom.mul(earlier_scale)

    var by_plot = Map<Plot, Euros>()
    for plot in Plot.all {
      bottles = blend.part(:plot(plot)).mul(scale).mul(nat(bottling.bottles()))
      edit sum = sold.get_or_insert(plot, Sold {})
      sum.bottles = sum.bottles.mul(earlier_scale).add(bottles)
      sum.cents = sum.cents.mul(earlier_scale).add(bottles.mul(nat(bottling.label.price.units)))
      if sum.per_liter() is some(price) { by_plot[plot] = price }
    }

    prices.push(LiterPrices { step: bottling.step, by_plot })
  }

  prices
}

fn Sold.per_liter(self) -> Euros? {
  milliliters = @bottles.mul(nat(bottle_size)).to_integer()
  cents = try @cents.mul(nat(liter)).to_integer().div_rounded(milliliters, :half_up)
  Euros.units(cents.to_int() else panic("a price is limited"))
}

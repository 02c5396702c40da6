// Spreads a basket's discount over the tax groups, and works out each group's tax.
import ./pricing { add_up, is_nearest, percent_of, whole_percent }
import ./sale { Percent, Price, Problem, Taxation }

// True if `share` is less than a cent from the exact `part / whole` of `discount`.
pub spec fn is_fair_share(share: Int, discount: Int, part: Int, whole: Int) -> Bool {
  if whole == 0 { share == 0 } else { -whole < share * whole - discount * part < whole }
}

// Splits a discount in proportion to what the groups' goods cost. The cents that rounding leaves
// go to the largest remainders, and to the earlier group in a tie.
pub fn spread(discount: Price, goods: [Price]) -> List<Price> {
  spec whole = goods.sum(price => price.units)

  proved require discount.units <= whole
  claim result.size == goods.size and result.sum(share => share.units) == discount.units

  claim every at, share in result {
    is_fair_share(share.units, discount.units, goods[at].units, whole)
  }

  // No group is left below zero.
  claim every at, share in result { share <= goods[at] }

  if discount == 0 { return List.filled(goods.size, 0) }
  shares = discount.split_by_weights(goods.map(price => price.units)) else never
  shares.map(share => Price(share))
}

pub type Taxed { pub readonly net: Price, pub readonly tax: Price, pub readonly gross: Price }
  claim @net.units + @tax.units == @gross.units

// The part of a taxed amount that the prices stand for.
pub spec fn Taxed.charged(self, taxation: Taxation) -> Int {
  if taxation is :included { @gross.units } else { @net.units }
}

// True if the tax is right for this rate, to the nearest cent.
pub spec fn Taxed.is_at(self, rate: Percent, taxation: Taxation) -> Bool {
  whole = if taxation is :included { 100_000 + rate.units } else { 100_000 }
  is_nearest(@tax.units, @charged(taxation) * rate.units, whole)
}

// The tax is rounded once for a whole group, and not for each item.
pub fn apply_tax(price: Price, rate: Percent, taxation: Taxation) -> Taxed fails Problem {
  claim if taxation is :included {
    succeeds
      and result.gross == price
      and is_nearest(result.tax.units, price.units * rate.units, 100_000 + rate.units)
  }

  claim if taxation is :added and succeeds {
    result.net == price and is_nearest(result.tax.units, price.units * rate.units, 100_000)
  }

  claim if succeeds { result.tax <= price }
  claim if fails problem { problem is :too_large and 2 * price.units > Int.max_value() }

  match taxation {
    :included => {
      tax: Price = price.mul_div(rate.units, whole_percent + rate.units, :half_up) else never
      Taxed { net: price - tax, tax, gross: price }
    }
    :added => {
      tax = percent_of(price, rate)
      Taxed { net: price, tax, gross: add_up([price, tax]) }
    }
  }
}

pub fn add_up_taxed(parts: [Taxed]) -> Taxed fails Problem {
  claim if succeeds {
    result.net.units == parts.sum(part => part.net.units)
      and result.tax.units == parts.sum(part => part.tax.units)
      and result.gross.units == parts.sum(part => part.gross.units)
  }

  claim if parts.sum(part => part.gross.units) > Int.max_value() {
    fails :too_large
  } else {
    succeeds
  }

  var sum = Taxed { net: 0, tax: 0, gross: 0 }
  for part in parts {
    // The gross is the largest of the three, so it's the first to overflow.
    gross = add_up([sum.gross, part.gross])
    sum = Taxed { net: sum.net + part.net, tax: sum.tax + part.tax, gross }
  }

  sum
}

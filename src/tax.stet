// Spreads a basket's discount over the tax groups, and works out each group's tax.
import ./pricing { is_nearest, whole_percent }
import ./sale { Money, Percent, Price, Problem, Taxation }

// True if `share` is less than a cent from the exact `part / whole` of `discount`.
pub spec fn is_fair_share(share: Int, discount: Int, part: Int, whole: Int) -> Bool {
  if whole == 0 { share == 0 } else { -whole < share * whole - discount * part < whole }
}

// Splits a discount in proportion to what the groups' goods cost. The cents that rounding leaves
// go to the largest remainders, and to the earlier group in a tie.
pub fn spread(discount: Price, goods: [Price]) -> List<Price> {
  spec whole = goods.sum(price => price.units)

  proved require discount.units <= whole
  claim result.size == goods.size and result.sum(share => share.units) == discount.units

  claim every at, share in result {
    is_fair_share(share.units, discount.units, goods[at].units, whole)
  }

  // No group is left below zero.
  claim every at, share in result { share <= goods[at] }

  if discount == 0 { return List.filled(goods.size, 0) }
  shares = discount.split_by_weights(goods.map(price => price.units)) else never
  shares.map(share => Price(share))
}

// These are negative where more is returned than bought.
pub type Taxed { pub readonly net: Money, pub readonly tax: Money, pub readonly gross: Money }
  claim @net.units + @tax.units == @gross.units

// The part of a taxed amount that the prices stand for.
pub fn Taxed.price(self, taxation: Taxation) -> Money {
  claim result.units == @charged(taxation)

  if taxation is :included { @gross } else { @net }
}

// The same in cents, for claims.
pub spec fn Taxed.charged(self, taxation: Taxation) -> Int {
  if taxation is :included { @gross.units } else { @net.units }
}

// True if the tax is right for this rate, to the nearest cent.
pub spec fn Taxed.is_at(self, rate: Percent, taxation: Taxation) -> Bool {
  whole = if taxation is :included { 100_000 + rate.units } else { 100_000 }
  is_nearest(@tax.units, @charged(taxation) * rate.units, whole)
}

// True if the net amount and the tax don't have opposite signs, so that neither exceeds the gross.
pub spec fn Taxed.has_one_sign(self) -> Bool {
  (@net >= 0 and @tax >= 0) or (@net <= 0 and @tax <= 0)
}

// The tax is rounded once for a whole group, and not for each item.
pub fn apply_tax(price: Money, rate: Percent, taxation: Taxation) -> Taxed fails Problem {
  claim if succeeds {
    result.charged(taxation) == price.units and result.is_at(rate, taxation)
  }

  claim if succeeds {
    result.has_one_sign() and result.tax.units.abs() <= price.units.abs()
  }

  claim if fails problem {
    problem is :too_large and taxation is :added and 2 * price.units.abs() > Int.max_value()
  }

  match taxation {
    :included => {
      tax = price.mul_div(rate.units, whole_percent + rate.units, :half_up) else never
      Taxed { net: price - tax, tax, gross: price }
    }
    :added => {
      tax = price.mul_div(rate.units, whole_percent, :half_up) else never
      gross = price.checked_add(tax) else fail :too_large
      Taxed { net: price, tax, gross }
    }
  }
}

pub fn add_up_taxed(parts: [Taxed]) -> Taxed fails Problem {
  proved require every part in parts { part.has_one_sign() }
  claim if succeeds {
    result.net.units == parts.sum(part => part.net.units)
      and result.tax.units == parts.sum(part => part.tax.units)
      and result.gross.units == parts.sum(part => part.gross.units)
  }

  claim if fails problem {
    problem is :too_large
      and (parts.sum(part => max(part.gross.units, 0)) > Int.max_value()
        or parts.sum(part => max(-part.gross.units, 0)) > Int.max_value())
  }

  var sum = Taxed { net: 0, tax: 0, gross: 0 }
  for part in parts {
    net = sum.net.checked_add(part.net) else fail :too_large
    tax = sum.tax.checked_add(part.tax) else fail :too_large
    gross = sum.gross.checked_add(part.gross) else fail :too_large
    sum = Taxed { net, tax, gross }
  }

  sum
}

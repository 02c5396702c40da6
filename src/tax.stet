// Spreads a basket's discount over the tax groups, and works out each group's tax.
import ./pricing { is_nearest, nearest, whole_percent }
import ./sale { Money, Percent, Price, Problem, Taxation }

// True if `share` is less than a cent from the exact `part / whole` of `discount`.
pub spec fn is_fair_share(share: Int, discount: Int, part: Int, whole: Int) -> Bool {
  if whole == 0 { share == 0 } else { -whole < share * whole - discount * part < whole }
}

// Splits a discount in proportion to what the groups' goods cost. The cents that rounding leaves
// go to the largest remainders, and to the earlier group in a tie.
pub fn spread(discount: Price, goods: [Price]) -> List<Price> {
  spec whole = goods.sum(price => price.units)

  proved require discount.units <= whole
  claim result.size == goods.size and result.sum(share => share.units) == discount.units

  claim every at, share in result {
    is_fair_share(share.units, discount.units, goods[at].units, whole)
  }

  // No group is left below zero.
  claim every at, share in result { share <= goods[at] }

  if discount == 0 { return List.filled(goods.size, 0) }
  shares = discount.split_by_weights(goods.map(price => price.units)) else never
  shares.map(share => Price(share))
}

// These are negative where more is returned than bought.
pub type Taxed { pub readonly net: Money, pub readonly tax: Money, pub readonly gross: Money }
  claim @net.units + @tax.units == @gross.units

// The part of a taxed amount that the prices stand for.
pub spec fn Taxed.charged(self, taxation: Taxation) -> Int {
  if taxation is :included { @gross.units } else { @net.units }
}

// True if the tax is right for this rate, to the nearest cent.
pub spec fn Taxed.is_at(self, rate: Percent, taxation: Taxation) -> Bool {
  whole = if taxation is :included { 100_000 + rate.units } else { 100_000 }
  is_nearest(@tax.units, @charged(taxation) * rate.units, whole)
}

// True if the net amount and the tax don't have opposite signs, so that neither exceeds the gross.
pub spec fn Taxed.has_one_sign(self) -> Bool {
  (@net >= 0 and @tax >= 0) or (@net <= 0 and @tax <= 0)
}

// The tax is rounded once for a whole group, and not for each item.
pub fn apply_tax(price: Money, rate: Percent, taxation: Taxation) -> Taxed fails Problem {
  claim if succeeds {
    result.charged(taxation) == price.units and result.is_at(rate, taxation)
  }

  claim if succeeds {
    result.has_one_sign() and result.tax.units.abs() <= price.units.abs()
  }

  claim if fails problem {
    problem is :too_large
      and taxation is :added
      and 2 * price.units.abs() > Int.max_value()
      and price.units.abs() + nearest(price.units.abs() * rate.units, 100_000) > Int.max_value()
  }

  match taxation {
    :included => {
      tax = price.mul_div(rate.units, whole_percent + rate.units, :half_up) else never
      Taxed { net: price - tax, tax, gross: price }
    }
    :added => {
      tax = price.mul_div(rate.units, whole_percent, :half_up) else never
      gross = price.checked_add(tax) else fail :too_large
      Taxed { net: price, tax, gross }
    }
  }
}

// True if this is what a group could come to in a sale without returns.
pub spec fn Taxed.is_sold_at(self, rate: Percent, taxation: Taxation) -> Bool {
  @net >= 0 and @tax >= 0 and @is_at(rate, taxation)
}

// Taxes what's bought less what's returned. Subtracting one tax from the other would round twice.
pub fn tax_difference(bought: Taxed, returned: Taxed, rate: Percent, taxation: Taxation) -> Taxed
    fails Problem {
  proved require bought.is_sold_at(rate, taxation) and returned.is_sold_at(rate, taxation)
  claim succeeds
    and result.charged(taxation) == bought.charged(taxation) - returned.charged(taxation)
  claim succeeds and result.is_at(rate, taxation) and result.has_one_sign()
  claim succeeds and -returned.gross.units <= result.gross.units <= bought.gross.units

  price = if taxation is :included {
    bought.gross - returned.gross
  } else {
    bought.net - returned.net
  }

  apply_tax(price, rate, taxation)
}

// True if the positive parts fit in 64 bits together, and so do the negative ones.
pub spec fn can_add_up(parts: [Taxed]) -> Bool {
  above_zero(parts) <= Int.max_value() and below_zero(parts) <= Int.max_value()
}

pub spec fn above_zero(parts: [Taxed]) -> Int { parts.sum(part => max(part.gross.units, 0)) }

pub spec fn below_zero(parts: [Taxed]) -> Int { parts.sum(part => max(-part.gross.units, 0)) }

pub fn add_up_taxed(parts: [Taxed]) -> Taxed fails Problem {
  proved require every part in parts { part.has_one_sign() }
  claim if succeeds {
    result.net.units == parts.sum(part => part.net.units)
      and result.tax.units == parts.sum(part => part.tax.units)
      and result.gross.units == parts.sum(part => part.gross.units)
  }

  claim if fails problem { problem is :too_large and not can_add_up(parts) }

  var sum = Taxed { net: 0, tax: 0, gross: 0 }
  for at, part in parts {
    invariant -below_zero(parts[..at]) <= sum.net.units <= above_zero(parts[..at])
    invariant -below_zero(parts[..at]) <= sum.tax.units <= above_zero(parts[..at])
    invariant -below_zero(parts[..at]) <= sum.gross.units <= above_zero(parts[..at])

    prove above_zero(parts[..at + 1]) <= above_zero(parts)
    prove below_zero(parts[..at + 1]) <= below_zero(parts)
    net = sum.net.checked_add(part.net) else fail :too_large
    tax = sum.tax.checked_add(part.tax) else fail :too_large
    gross = sum.gross.checked_add(part.gross) else fail :too_large
    sum = Taxed { net, tax, gross }
  }

  sum
}

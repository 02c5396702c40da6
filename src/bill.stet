// Works out all of a sale's figures, with no thought for how they're printed.
import unicode
import ./pricing { Reduced, add_up, full_price, reduce }
import ./sale { Item, Price, Problem, Sale, TaxGroup, Taxation }
import ./tax { Taxed, add_up_taxed, apply_tax, spread }

pub data Charge { item: Item, price: Reduced }

// What a tax group's goods come to, after its share of the basket's discounts.
pub data GroupTotal { group: TaxGroup, taxed: Taxed }

pub type Bill {
  pub readonly charges: List<Charge>,
  pub readonly basket: Reduced,
  pub readonly taxation: Taxation,
  // Only the groups that have items.
  pub readonly groups: List<GroupTotal>,
  pub readonly total: Taxed,
}
  claim @basket.before.units == @charges.sum(charge => charge.price.after.units)
  claim @basket.after == if @taxation is :included { @total.gross } else { @total.net }
  claim @total.net.units == @groups.sum(each => each.taxed.net.units)
  claim @total.tax.units == @groups.sum(each => each.taxed.tax.units)
  claim @total.gross.units == @groups.sum(each => each.taxed.gross.units)

pub fn Bill.of(sale: Sale) -> Bill fails Problem {
  check_tax_codes(sale.tax_groups)

  var charges = List<Charge>()
  for at, item in sale.items {
    price = reduce(full_price(item), item.discounts) else fail :item_below_zero(at)
    charges.push(Charge { item, price })
  }

  subtotal = add_up(charges.map(charge => charge.price.after))
  basket = reduce(subtotal, sale.basket_discounts) else fail :basket_below_zero
  used = sale.tax_groups.filter(group => sale.items.any(item => item.tax_code == group.code))
  groups = total_groups(charges, basket, used, sale.taxation)
  total = add_up_taxed(groups.map(each => each.taxed))
  Bill { charges, basket, taxation: sale.taxation, groups, total }
}

fn check_tax_codes(groups: [TaxGroup]) fails Problem {
  var codes = Set<Char>()
  for at, group in groups {
    if not is_visible(group.code) or not codes.add(group.code) { fail :bad_tax_code(at) }
  }
}

fn is_visible(c: Char) -> Bool {
  unicode.is_printable(c)
    and unicode.char_width(c) > 0
    and not c.is_space()
    and not unicode.is_default_ignorable(c)
}

// All of the basket's discounts are spread as one, so that their rounding can't pile up in a group.
fn total_groups(
  charges: [Charge],
  basket: Reduced,
  groups: [TaxGroup],
  taxation: Taxation,
) -> List<GroupTotal> fails Problem {
  proved require basket.before.units == charges.sum(charge => charge.price.after.units)

  claim if succeeds {
    basket.after.units == result.sum(each => charged(each.taxed, taxation))
  }

  goods = goods_by_group(charges, groups)
  shares = spread(basket.before - basket.after, goods)
  var totals = List<GroupTotal>()
  for at, group in groups {
    invariant totals.sum(each => charged(each.taxed, taxation))
      == goods[..at].sum(price => price.units) - shares[..at].sum(share => share.units)

    taxed = apply_tax(goods[at] - shares[at], group.rate, taxation)
    totals.push(GroupTotal { group, taxed })
  }

  totals
}

// The part of a taxed amount that the prices stand for.
spec fn charged(taxed: Taxed, taxation: Taxation) -> Int {
  if taxation is :included { taxed.gross.units } else { taxed.net.units }
}

// What each group's items cost, after their own discounts.
fn goods_by_group(charges: [Charge], groups: [TaxGroup]) -> List<Price> fails Problem {
  claim if succeeds {
    result.size == groups.size
      and result.sum(price => price.units) == charges.sum(charge => charge.price.after.units)
  }

  var goods = List<Price>.filled(groups.size, 0)
  for at, charge in charges {
    position =
      groups.find_where(group => group.code == charge.item.tax_code) else fail :unknown_tax_code(at)
    goods[position] = add_up([goods[position], charge.price.after])
  }

  goods
}

// Works out one side of a sale, the bought goods or the returned ones, as a sale of its own.
import ./goods {
  Goods, Taxes, discountable_group_subtotal_of, discountable_subtotal_of, group_subtotal_of,
  has_code, subtotal_of,
}
import ./pricing { Reduced, add_up, before_discounts, full_price, reduce }
import ./sale { Item, Price, Problem, TaxGroup, Taxation }
import ./tax { Taxed, above_zero, add_up_taxed, apply_tax, below_zero, is_fair_share, spread }

pub data Charge { item: Item, price: Reduced }

// How much of the charge the basket's discounts apply to.
fn Charge.discountable(self) -> Price {
  if @item.skips_basket_discounts { 0 } else { @price.after }
}

// What a tax group's goods come to, after its share of the basket's discounts.
pub data GroupTotal { group: TaxGroup, taxed: Taxed }

pub type Side {
  pub readonly charges: List<Charge>,
  // What all the items cost after their own discounts.
  pub readonly subtotal: Price,
  // The part of the subtotal that basket discounts apply to, before and after them.
  pub readonly discountable: Reduced,
  pub readonly taxation: Taxation,
  pub readonly groups: List<GroupTotal>,
  pub readonly total: Taxed,
}
  claim @subtotal.units == @charges.sum(charge => charge.price.after.units)
  claim @total.charged(@taxation) == @subtotal.units - @discountable.saved().units
  claim @total.net.units == @groups.sum(each => each.taxed.net.units)
  claim @total.tax.units == @groups.sum(each => each.taxed.tax.units)
  claim @total.gross.units == @groups.sum(each => each.taxed.gross.units)

spec fn are_charges_of(charges: [Charge], items: [Item]) -> Bool {
  charges.size == items.size and every at, charge in charges {
    charge.item == items[at]
      and charge.price.comes_from(before_discounts(items[at]), items[at].discounts)
  }
}

// True if a group is taxed at its own rate, on its own goods less a fair share of the discount.
spec fn is_total_of(total: GroupTotal, items: [Item], discount: Int, taxation: Taxation) -> Bool {
  discountable = discountable_group_subtotal_of(items, total.group.code)
  share = group_subtotal_of(items, total.group.code) - total.taxed.charged(taxation)
  0 <= share <= discountable
    and is_fair_share(share, discount, discountable, discountable_subtotal_of(items))
    and total.taxed.is_sold_at(total.group.rate, taxation)
}

// True if each of the side's figures is the one that its items and basket discounts call for.
pub spec fn Side.is_for(self, goods: Goods, taxes: Taxes) -> Bool {
  items = goods.items
  discount = subtotal_of(items) - goods.after_all_discounts()
  are_charges_of(@charges, items)
    and @subtotal.units == subtotal_of(items)
    and @discountable.comes_from(discountable_subtotal_of(items), goods.basket_discounts)
    and @taxation == taxes.taxation
    and @groups.map(each => each.group) == taxes.groups
    and every each in @groups { is_total_of(each, items, discount, taxes.taxation) }
}

pub fn Side.of(goods: Goods, taxes: Taxes) -> Side fails Problem {
  proved require has_distinct_codes(taxes.groups)
  claim if succeeds { result.is_for(goods, taxes) }
  claim if fails problem { goods.have_problem(taxes, problem) }
  claim if succeeds {
    every problem: Problem {
      problem is :too_large or not goods.have_problem(taxes, problem)
    }
  }

  items = goods.items
  var charges = List<Charge>()
  for at, item in items {
    invariant are_charges_of(charges, items[..at])

    price = reduce(full_price(item), item.discounts) else fail :item_below_zero(at)
    charges.push(Charge { item, price })
  }

  prove charges.map(charge => charge.item) == items
  prove charges.sum(charge => charge.price.after.units) == subtotal_of(items)
  subtotal = add_up(charges.map(charge => charge.price.after))
  prove subtotal.units == subtotal_of(items)
  before = add_up(charges.map(charge => charge.discountable()))
  discountable = reduce(before, goods.basket_discounts) else fail :basket_below_zero
  groups = total_groups(charges, discountable, taxes.groups, taxes.taxation)
  prove discountable.before.units - discountable.after.units
    == subtotal_of(items) - goods.after_all_discounts()

  prove below_zero(groups.map(each => each.taxed)) == 0
  prove above_zero(groups.map(each => each.taxed)) == groups.sum(each => each.taxed.gross.units)
  prove if taxes.taxation is :included {
    groups.sum(each => each.taxed.gross.units) == goods.after_all_discounts()
  }

  total = add_up_taxed(groups.map(each => each.taxed))
  Side { charges, subtotal, discountable, taxation: taxes.taxation, groups, total }
}

pub spec fn has_distinct_codes(groups: [TaxGroup]) -> Bool {
  every at, group in groups {
    every earlier in 0..at { groups[earlier].code != group.code }
  }
}

// All of the basket's discounts are spread as one, so that their rounding can't pile up in a group.
fn total_groups(
  charges: [Charge],
  discountable: Reduced,
  groups: [TaxGroup],
  taxation: Taxation,
) -> List<GroupTotal> fails Problem {
  spec items = charges.map(charge => charge.item)
  spec discount = discountable.before.units - discountable.after.units
  spec subtotal = charges.sum(charge => charge.price.after.units)
  spec discounted = subtotal - discount

  proved require discountable.before.units == discountable_subtotal_of(items)
    and subtotal <= Int.max_value()
  proved require are_charges_of(charges, items) and has_distinct_codes(groups)

  claim if succeeds {
    discounted == result.sum(each => each.taxed.charged(taxation))
      and result.sum(each => each.taxed.gross.units) <= 2 * discounted
  }

  claim if succeeds {
    result.map(each => each.group) == groups
      and every each in result { is_total_of(each, items, discount, taxation) }
  }

  claim if succeeds {
    every item in items { has_code(groups, item.tax_code) }
  }

  claim if fails problem {
    is_unknown_code(problem, items, groups)
      or (problem is :too_large and taxation is :added and 2 * discounted > Int.max_value())
  }

  subtotals = group_subtotals(charges, groups)
  shares = spread(discountable.saved(), subtotals.map(each => each.discountable))
  var totals = List<GroupTotal>()
  for at, group in groups {
    invariant totals.sum(each => each.taxed.charged(taxation))
      == subtotals[..at].sum(each => each.all.units) - shares[..at].sum(share => share.units)
    invariant totals.sum(each => each.taxed.gross.units)
      <= 2 * totals.sum(each => each.taxed.charged(taxation))

    taxed = apply_tax(subtotals[at].all - shares[at], group.rate, taxation)
    totals.push(GroupTotal { group, taxed })
  }

  totals
}

spec fn is_unknown_code(problem: Problem, items: [Item], groups: [TaxGroup]) -> Bool {
  problem is :unknown_tax_code(at) and at < items.size and not has_code(groups, items[at].tax_code)
}

// What a group's items cost after their own discounts, and how much of that the basket's discounts
// apply to.
data GroupSubtotal { all: Price = 0, discountable: Price = 0 }

spec fn are_subtotals_of(subtotals: [GroupSubtotal], items: [Item], groups: [TaxGroup]) -> Bool {
  subtotals.size == groups.size and every at, group in groups {
    subtotals[at].all.units == group_subtotal_of(items, group.code)
      and subtotals[at].discountable.units == discountable_group_subtotal_of(items, group.code)
      and subtotals[at].discountable <= subtotals[at].all
  }
}

fn group_subtotals(charges: [Charge], groups: [TaxGroup]) -> List<GroupSubtotal> fails Problem {
  spec items = charges.map(charge => charge.item)

  proved require are_charges_of(charges, items) and has_distinct_codes(groups)
  proved require charges.sum(charge => charge.price.after.units) <= Int.max_value()
  claim if succeeds {
    are_subtotals_of(result, items, groups)
      and result.sum(each => each.all.units) == charges.sum(charge => charge.price.after.units)
      and result.sum(each => each.discountable.units) == discountable_subtotal_of(items)
  }

  claim if succeeds {
    every item in items { has_code(groups, item.tax_code) }
  }

  claim if fails problem { is_unknown_code(problem, items, groups) }

  var subtotals = List.filled(groups.size, GroupSubtotal {})
  for at, charge in charges {
    invariant subtotals.sum(each => each.all.units)
      == charges[..at].sum(each => each.price.after.units)
    invariant subtotals.sum(each => each.discountable.units)
      == discountable_subtotal_of(items[..at])

    // Each item counts toward its own group, and no other.
    invariant are_subtotals_of(subtotals, items[..at], groups)

    position =
      groups.find_where(group => group.code == charge.item.tax_code) else fail :unknown_tax_code(at)
    subtotals[position] = GroupSubtotal {
      all: add_up([subtotals[position].all, charge.price.after]),
      discountable: add_up([subtotals[position].discountable, charge.discountable()]),
    }
  }

  subtotals
}

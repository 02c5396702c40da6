// Compares the bills of two sales, for the rules about returns. Only claims use this.
import ./bill { Bill, are_balances_of, groups_in_use, is_in_use, taxes_in_use }
import ./goods { Goods }
import ./sale { Item, Sale, Taxation }
import ./side { GroupTotal, Side }
import ./tax { Taxed }

pub spec fn are_taxed_alike(a: Sale, b: Sale) -> Bool {
  a.tax_groups == b.tax_groups and a.taxation == b.taxation
}

pub spec fn have_same_codes(a: [Item], b: [Item]) -> Bool {
  a.size == b.size and every at, item in a { item.tax_code == b[at].tax_code }
}

// True if `sale` has only purchases, and `back` only returns them, with their basket discounts.
pub spec fn is_return_of(back: Sale, sale: Sale) -> Bool {
  sale.returned_items == []
    and sale.returned_basket_discounts == []
    and back.items == []
    and back.basket_discounts == []
    and back.returned_items == sale.items
    and back.returned_basket_discounts == sale.basket_discounts
    and are_taxed_alike(sale, back)
}

// True if the two tax summaries have the same rows and the same amounts, with opposite signs.
pub spec fn are_opposite_bills(a: Bill, b: Bill) -> Bool {
  are_opposite(a.total, b.total) and are_opposite_rows(a.groups, b.groups)
}

spec fn are_opposite_rows(a: [GroupTotal], b: [GroupTotal]) -> Bool {
  a.size == b.size and every at, row in a {
    row.group == b[at].group and are_opposite(row.taxed, b[at].taxed)
  }
}

spec fn are_opposite(a: Taxed, b: Taxed) -> Bool {
  a.net.units == -b.net.units and a.tax.units == -b.tax.units and a.gross.units == -b.gross.units
}

pub proof fn same_codes_use_same_groups(a: Sale, b: Sale) {
  require a.tax_groups == b.tax_groups
  require have_same_codes(a.items, b.items) and have_same_codes(a.returned_items, b.returned_items)
  claim groups_in_use(a) == groups_in_use(b)

  filter_same(a.tax_groups, group => is_in_use(group, a), group => is_in_use(group, b))
}

pub proof fn return_has_the_opposite_bill(back: Sale, sale: Sale, bill: Bill) {
  require is_return_of(back, sale) and Bill.of(sale) returns sold and identical(sold, bill)
  claim are_opposite_bills(Bill.of(back), bill)

  prove groups_in_use(sale) == groups_in_use(back) by {
    filter_same(sale.tax_groups, group => is_in_use(group, sale), group => is_in_use(group, back))
  }

  prove Side.of(Goods.bought(back), taxes_in_use(back)) succeeds
  prove identical(Side.of(Goods.returned(back), taxes_in_use(back)), bill.bought)
  prove every each in bill.returned.groups { each.taxed.charged(sale.taxation) == 0 }

  swapped_sides_are_opposite(Bill.of(back), bill, sale.taxation)
}

proof fn swapped_sides_are_opposite(a: Bill, b: Bill, taxation: Taxation) {
  require are_balances_of(a.groups, a.bought.groups, a.returned.groups, taxation)
  require are_balances_of(b.groups, b.bought.groups, b.returned.groups, taxation)
  require identical(a.returned.groups, b.bought.groups)
  require a.bought.groups.map(each => each.group) == b.bought.groups.map(each => each.group)
  require every each in a.bought.groups { each.taxed.charged(taxation) == 0 }
  require every each in b.returned.groups { each.taxed.charged(taxation) == 0 }
  claim are_opposite_bills(a, b)

  // This holds because halves of a cent round away from zero.
  prove every at, row in a.groups { are_opposite(row.taxed, b.groups[at].taxed) }

  opposite_rows_cancel(a.groups, b.groups)
}

proof fn opposite_rows_cancel(a: [GroupTotal], b: [GroupTotal]) {
  require are_opposite_rows(a, b)
  claim a.sum(each => each.taxed.net.units) == -b.sum(each => each.taxed.net.units)
  claim a.sum(each => each.taxed.tax.units) == -b.sum(each => each.taxed.tax.units)

  if a.size > 0 { opposite_rows_cancel(a[..a.size - 1], b[..b.size - 1]) }
}

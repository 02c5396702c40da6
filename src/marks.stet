// The rules about items that are left out of basket discounts. Only claims use this.
import ./goods {
  Goods, Taxes, after_own_discounts, discountable_group_subtotal_of, discountable_subtotal_of,
  group_subtotal_of, subtotal_of,
}
import ./sale { Item }
import ./side { Side }
import ./tax { is_fair_share }

spec fn marked_part_of(item: Item) -> Int {
  if item.skips_basket_discounts { after_own_discounts(item) } else { 0 }
}

spec fn marked_group_subtotal_of(items: [Item], code: Char) -> Int {
  items.sum(item => if item.tax_code == code { marked_part_of(item) } else { 0 })
}

// True if the side is charged at least what its marked items cost, in total and in every group.
pub spec fn covers_marked_items(side: Side, items: [Item]) -> Bool {
  side.total.charged(side.taxation) >= items.sum(item => marked_part_of(item))
    and every each in side.groups {
      each.taxed.charged(side.taxation) >= marked_group_subtotal_of(items, each.group.code)
    }
}

pub spec fn differ_only_in_marked_items(a: [Item], b: [Item]) -> Bool {
  a.size == b.size and every at, item in a {
    item == b[at] or (item.skips_basket_discounts and b[at].skips_basket_discounts)
  }
}

pub spec fn has_no_mark(items: [Item]) -> Bool {
  every item in items { not item.skips_basket_discounts }
}

// True if the discounts are taken of the whole subtotal, and spread over all of each group's goods.
pub spec fn discounts_every_item(side: Side, goods: Goods) -> Bool {
  subtotal = subtotal_of(goods.items)
  side.discountable.comes_from(subtotal, goods.basket_discounts) and every each in side.groups {
    part = group_subtotal_of(goods.items, each.group.code)
    share = part - each.taxed.charged(side.taxation)
    0 <= share <= part and is_fair_share(share, side.discountable.saved().units, part, subtotal)
  }
}

pub proof fn side_covers_marked_items(side: Side, goods: Goods, taxes: Taxes) {
  spec items = goods.items

  require side.is_for(goods, taxes)

  claim covers_marked_items(side, items)

  prove subtotal_of(items)
    == discountable_subtotal_of(items) + items.sum(item => marked_part_of(item))
  prove every code: Char {
    group_subtotal_of(items, code)
      == discountable_group_subtotal_of(items, code) + marked_group_subtotal_of(items, code)
  }
}

pub proof fn baskets_save_the_same(first: Side, second: Side, a: Goods, b: Goods) {
  require differ_only_in_marked_items(a.items, b.items) and a.basket_discounts == b.basket_discounts
  require first.discountable.comes_from(discountable_subtotal_of(a.items), a.basket_discounts)
  require second.discountable.comes_from(discountable_subtotal_of(b.items), b.basket_discounts)
  claim first.discountable.savings == second.discountable.savings
}

pub proof fn unmarked_side_discounts_every_item(side: Side, goods: Goods, taxes: Taxes) {
  require side.is_for(goods, taxes) and has_no_mark(goods.items)
  claim discounts_every_item(side, goods)

  prove every code: Char {
    discountable_group_subtotal_of(goods.items, code) == group_subtotal_of(goods.items, code)
  }
}

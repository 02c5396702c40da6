// One side of a sale as the checkout passes it in, and the terms in which claims say what it costs.
// Those are all in cents.
import ./pricing { before_discounts, left_after }
import ./sale { Discount, Item, Problem, Sale, TaxGroup, Taxation }

pub data Goods { items: [Item], basket_discounts: [Discount] }

// The code and the claims both pick a side with these two, so each has a claim of its own.
pub fn Goods.bought(sale: Sale) -> Goods {
  claim result.items == sale.items and result.basket_discounts == sale.basket_discounts

  Goods { items: sale.items, basket_discounts: sale.basket_discounts }
}

pub fn Goods.returned(sale: Sale) -> Goods {
  claim result.items == sale.returned_items
    and result.basket_discounts == sale.returned_basket_discounts

  Goods { items: sale.returned_items, basket_discounts: sale.returned_basket_discounts }
}

// How goods are taxed, which is the same for both sides.
pub data Taxes { groups: [TaxGroup], taxation: Taxation }

pub spec fn after_own_discounts(item: Item) -> Int {
  left_after(before_discounts(item), item.discounts)
}

// A subtotal is after the items' own discounts, and before the basket's.
pub spec fn subtotal_of(items: [Item]) -> Int { items.sum(item => after_own_discounts(item)) }

pub spec fn group_subtotal_of(items: [Item], code: Char) -> Int {
  items.sum(item => if item.tax_code == code { after_own_discounts(item) } else { 0 })
}

// What basket discounts apply to is called discountable. It's all but the marked items.
spec fn discountable_part_of(item: Item) -> Int {
  if item.skips_basket_discounts { 0 } else { after_own_discounts(item) }
}

pub spec fn discountable_subtotal_of(items: [Item]) -> Int {
  items.sum(item => discountable_part_of(item))
}

pub spec fn discountable_group_subtotal_of(items: [Item], code: Char) -> Int {
  items.sum(item => if item.tax_code == code { discountable_part_of(item) } else { 0 })
}

// This is before any added tax.
pub spec fn Goods.after_all_discounts(self) -> Int {
  discountable = discountable_subtotal_of(@items)
  subtotal_of(@items) - discountable + left_after(discountable, @basket_discounts)
}

pub spec fn has_code(groups: [TaxGroup], code: Char) -> Bool {
  any group in groups { group.code == code }
}

// True if `problem` would be a true thing to say of a sale of just these goods.
pub spec fn Goods.have_problem(self, taxes: Taxes, problem: Problem) -> Bool {
  match problem {
    :too_large => @are_too_large(taxes.taxation)
    :item_below_zero(at) => at < @items.size and after_own_discounts(@items[at]) < 0
    :basket_below_zero => left_after(discountable_subtotal_of(@items), @basket_discounts) < 0
    :unknown_tax_code(at) => at < @items.size and not has_code(taxes.groups, @items[at].tax_code)
    else => false
  }
}

// Added tax may double a total, so one that's over half of the largest amount counts as too large.
spec fn Goods.are_too_large(self, taxation: Taxation) -> Bool {
  (any item in @items { before_discounts(item) > Int.max_value() })
    or subtotal_of(@items) > Int.max_value()
    or (taxation is :added and 2 * @after_all_discounts() > Int.max_value())
}

// Lays out a sale on narrow fixed-width paper, for a checkout program in C.
import ./src/amount { sum_of }
import ./src/bill { Bill, discounted_total, has_problem, taxes_in_use }
import ./src/contents { gift_blocks, receipt_blocks }
import ./src/entry { all_fit }
import ./src/figures { can_settle, figures }
import ./src/gift { Gift }
import ./src/goods { Goods }
import ./src/layout { Paper, lay_out }
import ./src/marks {
  baskets_save_the_same, covers_marked_items, differ_only_in_marked_items, discounts_every_item,
  has_no_mark, side_covers_marked_items, unmarked_side_discounts_every_item,
}
import ./src/page { Columns, Line, amounts_on, ink_on, is_printable }
import ./src/returns {
  are_opposite_bills, are_taxed_alike, have_same_codes, is_return_of, return_has_the_opposite_bill,
  same_codes_use_same_groups,
}
import ./src/sale { Money, Problem, Sale }
import ./src/sums { adds_up, figures_add_up, figures_have_whole_rows, rows_add_up, summary_adds_up }
import ./src/wording { gift_wording, wording }

// What the customer has to pay, which is the total that the receipt will print. Ask for it before
// taking payment, so that the checkout needn't repeat the rounding. It's negative if the returns
// are worth more than what's bought.
export fn total(sale: Sale) -> Money fails Problem {
  claim if succeeds {
    added_tax = if sale.taxation is :added { Bill.of(sale).total.tax.units } else { 0 }
    result.units == discounted_total(sale) + added_tax
  }

  claim if fails problem { has_problem(sale, problem) }
  claim if succeeds {
    every problem: Problem { problem is :too_large or not has_problem(sale, problem) }
  }

  Bill.of(sale).total.gross
}

// The customer's receipt, for paper that's `columns` narrow characters wide.
export fn lines(sale: Sale, columns: Columns) -> List<Line> fails Problem {
  claim if succeeds {
    every line in result { is_printable(line, columns) }
  }

  claim if succeeds {
    adds_up(amounts_on(result)) and summary_adds_up(amounts_on(result))
  }

  claim if succeeds { rows_add_up(amounts_on(result)) }
  claim if succeeds { sum_of(amounts_on(result), :total) == total(sale).units }

  // Each amount is the one that its item, discount, payment or tax group calls for.
  claim if succeeds {
    Bill.of(sale).is_for(sale) and amounts_on(result) == figures(sale, Bill.of(sale))
  }

  // Every word is printed, and each amount comes right after the words that it belongs to.
  claim if succeeds {
    any has_table: Bool {
      ink_on(result) == wording(sale, Bill.of(sale), Paper { columns, has_table })
    }
  }

  // A refusal is always for a true reason, so a good sale is printed on paper that's wide enough.
  // A tax code takes up to three columns beside an amount.
  claim if fails problem {
    match problem {
      :too_narrow(needed) =>
        columns < needed and not all_fit(figures(sale, Bill.of(sale)), needed - 4)
      :too_large => has_problem(sale, problem) or not can_settle(sale, total(sale))
      else => has_problem(sale, problem)
    }
  }

  bill = Bill.of(sale)
  blocks = receipt_blocks(sale, bill)
  proof figures_add_up(sale, bill)
  proof figures_have_whole_rows(sale, bill)
  lay_out(blocks, columns)
}

// A copy that lists the bought items without their prices. It works out no amounts, so it's never
// refused. You may pass it other names and another header than the receipt had.
export fn gift_lines(sale: Sale, columns: Columns) -> List<Line> {
  claim every line in result { is_printable(line, columns) }
  claim amounts_on(result) == []

  // It lists every item, with its quantity and all of its name but the numbers that are hidden.
  claim Gift.of(sale).is_for(sale)
  claim ink_on(result) == gift_wording(Gift.of(sale), Paper { columns, has_table: false })

  lay_out(gift_blocks(Gift.of(sale)), columns) catch _ { never }
}

// A gift copy says nothing about money: two sales of the same goods get the same one, whatever
// their prices, discounts, taxes, payments, returns and refunds.
pub proof fn gift_copy_ignores_money(a: Sale, b: Sale, columns: Columns) {
  require a.shop == b.shop and a.header == b.header and a.gift_footer == b.gift_footer
  require a.items.size == b.items.size
  require every at, item in a.items {
    item.name == b.items[at].name and item.quantity == b.items[at].quantity
  }

  claim if gift_lines(a, columns) returns first and gift_lines(b, columns) returns second {
    first == second
  }

  prove identical(Gift.of(a), Gift.of(b))
}

// Paper that's too narrow is refused with the least width that would do.
pub proof fn refusal_names_the_width(sale: Sale, columns: Columns, other: Columns) {
  claim if lines(sale, columns) fails :too_narrow(needed) {
    (if lines(sale, other) returns _ { other >= needed })
      and (if lines(sale, other) fails _ { other < needed })
  }
}

// Returning all of a sale's items, with its basket discounts, is never refused, and gives back
// exactly what was charged, in total and in every group.
pub proof fn return_undoes_the_sale(sale: Sale, back: Sale) {
  require is_return_of(back, sale)

  claim if Bill.of(sale) returns bill { are_opposite_bills(Bill.of(back), bill) }
  claim if total(sale) returns charged { total(back).units == -charged.units }

  if Bill.of(sale) returns bill { return_has_the_opposite_bill(back, sale, bill) }
}

// No discount on what's bought changes any figure of the returned goods.
pub proof fn returns_ignore_discounts_on_purchases(a: Sale, b: Sale) {
  require a.returned_items == b.returned_items
  require a.returned_basket_discounts == b.returned_basket_discounts
  require are_taxed_alike(a, b) and have_same_codes(a.items, b.items)

  claim if Bill.of(a) returns first and Bill.of(b) returns second {
    identical(first.returned, second.returned)
  }

  same_codes_use_same_groups(a, b)
}

// Nor the reverse.
pub proof fn purchases_ignore_discounts_on_returns(a: Sale, b: Sale) {
  require a.items == b.items and a.basket_discounts == b.basket_discounts
  require are_taxed_alike(a, b) and have_same_codes(a.returned_items, b.returned_items)

  claim if Bill.of(a) returns first and Bill.of(b) returns second {
    identical(first.bought, second.bought)
  }

  same_codes_use_same_groups(a, b)
}

// No basket discount takes a cent off a marked item, whether it's bought or returned.
pub proof fn marked_items_are_charged_in_full(sale: Sale) {
  claim if Bill.of(sale) returns bill {
    covers_marked_items(bill.bought, sale.items)
      and covers_marked_items(bill.returned, sale.returned_items)
  }

  if Bill.of(sale) returns bill {
    side_covers_marked_items(bill.bought, Goods.bought(sale), taxes_in_use(sale))

    // The proof can do without this, but it's half of the reason.
    side_covers_marked_items(bill.returned, Goods.returned(sale), taxes_in_use(sale))
  }
}

// Nor does a marked item's price make a basket discount take more off the other items.
pub proof fn basket_discounts_ignore_marked_items(a: Sale, b: Sale) {
  require a.basket_discounts == b.basket_discounts
  require a.returned_basket_discounts == b.returned_basket_discounts
  require differ_only_in_marked_items(a.items, b.items)
  require differ_only_in_marked_items(a.returned_items, b.returned_items)

  claim if Bill.of(a) returns first and Bill.of(b) returns second {
    first.bought.discountable.savings == second.bought.discountable.savings
      and first.returned.discountable.savings == second.returned.discountable.savings
  }

  if Bill.of(a) returns first and Bill.of(b) returns second {
    baskets_save_the_same(first.bought, second.bought, Goods.bought(a), Goods.bought(b))
    baskets_save_the_same(first.returned, second.returned, Goods.returned(a), Goods.returned(b))
  }
}

// In a sale that marks nothing, basket discounts apply to all of their goods.
pub proof fn unmarked_sales_discount_every_item(sale: Sale) {
  require has_no_mark(sale.items) and has_no_mark(sale.returned_items)

  claim if Bill.of(sale) returns bill {
    discounts_every_item(bill.bought, Goods.bought(sale))
      and discounts_every_item(bill.returned, Goods.returned(sale))
  }

  if Bill.of(sale) returns bill {
    unmarked_side_discounts_every_item(bill.bought, Goods.bought(sale), taxes_in_use(sale))

    // The proof can do without this, but it's half of the reason.
    unmarked_side_discounts_every_item(bill.returned, Goods.returned(sale), taxes_in_use(sale))
  }
}

// Items that are left out of basket discounts.
import ../receipt { gift_lines, lines, total }
import ../src/page { Columns }
import ../src/sale { Discount, Item, Sale, TaxGroup }
import ../src/samples { coupon, item, marked, return_of, sale_of, ten_percent_off }
import ./printed { entries, is_rule }

const shirt = item("Shirt", 40, 'B')
const gift_card = item("Gift card", 50, 'C')

fn book_and_pen() -> Sale {
  book = Item { ..item("Book", 20), discounts: [Discount { name: "Damaged", off: :amount(2) }] }
  Sale {
    ..sale_of([marked(book), item("Pen", 10, 'B')]),
    basket_discounts: [
      Discount { name: "Voucher", off: :amount(2) },
      Discount { name: "Half price", off: :percent(50) },
    ],
  }
}

test "a percentage off the basket leaves a marked item out" {
  sale = ten_percent_off([shirt, marked(gift_card)])
  expect total(sale) == 86
  expect entries(sale).join("\n") == """
    Shirt 40.00 B
    Gift card 50.00 C
    Subtotal 90.00
    10% off -4.00
    TOTAL 86.00
    Still due 86.00
    B 19% 30.25 5.75 36.00
    C 0% 50.00 0.00 50.00
    All 80.25 5.75 86.00
    """
}

test "without its mark an item is discounted, and prints the same" {
  plain = ten_percent_off([shirt, gift_card])
  expect entries(plain)[3..5] == ["10% off -9.00", "TOTAL 81.00"]
  expect entries(plain)[7] == "C 0% 45.00 0.00 45.00"

  sale = ten_percent_off([shirt, marked(gift_card)])
  columns: Columns = each(8, 16, 32)
  expect lines(sale, columns).split_where(is_rule).first()
    == lines(plain, columns).split_where(is_rule).first()
  expect gift_lines(sale, columns) == gift_lines(plain, columns)
}

test "a fixed amount off the basket is spread over the unmarked items" {
  deposit = Item { ..item("Deposit", 0.25, 'B'), quantity: :count(12) }
  sale = Sale {
    ..sale_of([item("Bread", 6), item("Beer", 12, 'B'), marked(deposit)]),
    basket_discounts: [Discount { name: "Voucher", off: :amount(3) }],
  }

  expect entries(sale).join("\n") == """
    Bread 6.00 A
    Beer 12.00 B
    Deposit 12 x 0.25 3.00 B
    Subtotal 21.00
    Voucher -3.00
    TOTAL 18.00
    Still due 18.00
    A 7% 4.67 0.33 5.00
    B 19% 10.92 2.08 13.00
    All 15.59 2.41 18.00
    """
}

test "a marked item keeps its own discounts, and the basket's are taken of the rest in turn" {
  expect entries(book_and_pen()).join("\n") == """
    Book 20.00 A
    Damaged -2.00
    Pen 10.00 B
    Subtotal 28.00
    Voucher -2.00
    Half price -4.00
    TOTAL 22.00
    Still due 22.00
    A 7% 16.82 1.18 18.00
    B 19% 3.36 0.64 4.00
    All 20.18 1.82 22.00
    """
}

test "a percentage off a basket of only marked items prints as zero" {
  expect entries(ten_percent_off([marked(gift_card)]))[1..4]
    == ["Subtotal 50.00", "10% off 0.00", "TOTAL 50.00"]
}

test "a marked item doesn't draw a spare cent to its group" {
  sale = Sale {
    items: [item("Nut", 1), item("Bolt", 1, 'B'), marked(item("Deposit", 5, 'B'))],
    basket_discounts: [coupon(0.01)],
    tax_groups: [TaxGroup { code: 'A', rate: 10 }, TaxGroup { code: 'B', rate: 20 }],
    taxation: :added,
  }

  expect entries(sale)[3..].join("\n") == """
    Subtotal 7.00
    Coupon -0.01
    Tax 1.30
    TOTAL 8.29
    Still due 8.29
    A 10% 0.99 0.10 1.09
    B 20% 6.00 1.20 7.20
    All 6.99 1.30 8.29
    """
}

test "a returned item that's marked is given back at what was charged for it" {
  expect entries(return_of(book_and_pen()))[3..].join("\n") == """
    Subtotal -28.00
    Voucher 2.00
    Half price 4.00
    TOTAL -22.00
    Refund due 22.00
    A 7% -16.82 -1.18 -18.00
    B 19% -3.36 -0.64 -4.00
    All -20.18 -1.82 -22.00
    """
}

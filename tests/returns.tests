// Returns and exchanges.
import ../receipt { gift_lines, lines, total }
import ../src/amount { Role }
import ../src/sale { Item, Payment, Price, Sale }
import ../src/samples {
  coupon, empty_bottles, exchange, groceries, item, return_of, sale_of, swap_of, ten_percent_off,
}
import ./printed { entries, paper }

fn after_refund(amount: Price) -> Text {
  printed = entries(Sale { ..empty_bottles(), refunds: [Payment { name: "Cash", amount }] })
  printed[3..printed.size - 3].join(", ")
}

fn roles(sale: Sale) -> List<Role> {
  lines(sale, 32).flat_map(line => line.amounts.map(amount => amount.role))
}

test "returned items follow the bought ones, and a negative total leaves a refund due" {
  expect paper(lines(empty_bottles(), 32)) == """
    Milk                      1.29 A
    RETURNED <bold>
    Bottle  8 x 0.25         -2.00 B
    --------------------------------
    TOTAL     -0.71 <wide>
    Refund due                0.71
    --------------------------------
    Rate       Net     Tax   Gross
    A 7%      1.21    0.08    1.29
    B 19%    -1.68   -0.32   -2.00
    All      -0.47   -0.24   -0.71
    """

  expect total(empty_bottles()) == -0.71
}

test after_refund {
  0.71 => "Cash -0.71"
  0.50 => "Cash -0.50, Refund due 0.21"
  1.00 => "Cash -1.00, Still due 0.29"
}

test "a whole sale that's returned has each amount but the unit prices with the opposite sign" {
  expect entries(return_of(groceries())).join("\n") == """
    Milk -1.29 A
    Eggs 2 x 3.10 -6.20 A
    Bananas 0.752 kg x 1.99 -1.50 A
    Member 10% 0.15
    宇治抹茶入り玄米茶ティーバッグ -4.80 A
    Stainless steel vacuum flask with two cups -24.99 B
    Coupon 5.00
    Subtotal -33.63
    Spring sale 3.00
    TOTAL -30.63
    Refund due 30.63
    A 7% -11.61 -0.81 -12.42
    B 19% -15.30 -2.91 -18.21
    All -26.91 -3.72 -30.63
    """
}

test "an exchange has one subtotal, and the returns' basket discounts follow the others" {
  expect entries(exchange()).join("\n") == """
    Jacket 80.00 B
    Book 20.00 A
    Shoes -50.00 B
    Coupon 5.00
    Subtotal 55.00
    Sale -10.00
    Winter 9.00
    TOTAL 54.00
    Cash 60.00
    Change 6.00
    A 7% 16.82 1.18 18.00
    B 19% 30.25 5.75 36.00
    All 47.07 6.93 54.00
    """
}

test "an even swap has a row of zeros, and its gift copy lists only what was bought" {
  sale = swap_of(item("Shirt L", 19.99, 'B'), item("Shirt M", 19.99, 'B'))
  expect entries(sale)[2..] == ["TOTAL 0.00", "B 19% 0.00 0.00 0.00", "All 0.00 0.00 0.00"]
  expect paper(gift_lines(sale, 32)[1..]) == "1 x Shirt L"

  // A total of zero isn't negative.
  expect entries(Sale { ..sale, payments: [Payment { name: "Cash", amount: 1 }] })[4]
    == "Change 1.00"
}

test "the roles of a line's amounts tell returns and refunds from purchases and payments" {
  sale = Sale { ..empty_bottles(), refunds: [Payment { name: "Cash", amount: 0.50 }] }
  expect roles(sale)[..6]
    == [:item, :returned_unit_price, :returned_item, :total, :refund, :refund_due]
  expect roles(exchange())[3..10] == [
    :returned_item_discount,
    :subtotal,
    :basket_discount,
    :returned_basket_discount,
    :total,
    :payment,
    :change,
  ]
}

test "the heading of the returns wraps, and a free return has no minus sign" {
  sale = return_of(sale_of([item("Bag", 0)]))
  expect paper(lines(sale, 6)[..4]) == "RETURN <bold>\nED <bold>\nBag\n0.00 A"
}

test "halves of a cent round away from zero, in a returned weight and in its added tax" {
  onions = Item { ..item("Onions", 0.49), quantity: :kilograms(0.5) }
  var sale = Sale { ..return_of(sale_of([onions])), taxation: :added }
  sale.tax_groups[0].rate = 10
  expect entries(sale)[..4]
    == ["Onions 0.500 kg x 0.49 -0.25 A", "Subtotal -0.25", "Tax -0.03", "TOTAL -0.28"]
}

test "a fixed discount on the returns comes off in full, so the checkout has to share it out" {
  mug = item("Mug", 10)
  expect total(Sale { ..sale_of([mug, item("Jug", 10)]), basket_discounts: [coupon(5)] }) == 15
  expect total(return_of(Sale { ..sale_of([mug]), basket_discounts: [coupon(5)] })) == -5
  expect total(return_of(Sale { ..sale_of([mug]), basket_discounts: [coupon(2.50)] })) == -7.50
}

test "goods that come back one by one are each rounded anew" {
  cup = item("Cup", 9.95)
  expect total(ten_percent_off([cup, cup, cup])) == 26.86
  expect total(return_of(ten_percent_off([cup]))) == -8.95
}

test "a minus sign counts toward the width that's needed" {
  sale = return_of(sale_of([item("Coat", 100)]))
  expect lines(sale, 8) fails :too_narrow(9)
  expect paper(lines(sale, 9)[..3]) == "RETURNED <bold>\nCoat\n-100.00 A"
}

test "a refund due that doesn't fit in 64 bits is refused" {
  sale = return_of(sale_of([item("Moon", Price.units(Int.max_value()))]))
  expect entries(sale)[2] == "Refund due 92233720368547758.07"
  expect lines(
    Sale { ..sale, payments: [Payment { name: "Cash", amount: 0.01 }] },
    48,
  ) fails :too_large
}

test "a problem with the purchases is named before one with the returns, and spares a gift copy" {
  sale = Sale {
    ..sale_of([item("Tea", 2), item("Mug", 5, 'Z')]),
    returned_items: [Item { ..item("Jug", 1), discounts: [coupon(1.01)] }],
  }

  expect total(sale) fails :unknown_tax_code(1)
  expect lines(sale, 32) fails :unknown_tax_code(1)
  expect paper(gift_lines(sale, 32)[1..]) == "1 x Tea\n1 x Mug"
}

test "a discount is spread in proportion to the goods" {
  expect spread(3, [10, 20]) == [1.00, 2.00]
  expect spread(5, [0, 20]) == [0.00, 5.00]
  expect spread(0.03, [0.01, 0.02]) == [0.01, 0.02]
}

test "a spare cent goes to the largest remainder, and then to the earlier group" {
  expect spread(0.10, [1, 2]) == [0.03, 0.07]
  expect spread(1, [5, 5, 5]) == [0.34, 0.33, 0.33]
}

test "a basket of free goods has nothing to spread" {
  expect spread(0, [0, 0]) == [0.00, 0.00]
  expect spread(0, []) == []
}

fn taxed(price: Money, rate: Percent, taxation: Taxation) -> Text {
  parts = apply_tax(price, rate, taxation)
  "{parts.net} + {parts.tax} = {parts.gross}"
}

test taxed {
  11.90, 19, :included => "10.00 + 1.90 = 11.90"
  0.03, 20, :included  => "0.02 + 0.01 = 0.03"
  5, 0, :included      => "5.00 + 0.00 = 5.00"
  10, 8.875, :added    => "10.00 + 0.89 = 10.89"
  0.10, 5, :added      => "0.10 + 0.01 = 0.11"
  0.09, 5, :added      => "0.09 + 0.00 = 0.09"
}

test "tax that takes a price past 64 bits is refused" {
  largest = Price.units(Int.max_value())
  expect apply_tax(largest, 100, :included).gross == largest
  expect apply_tax(largest, 0.001, :added) fails :too_large
}

test "half a cent of tax on a negative amount rounds away from zero" {
  expect taxed(-0.25, 10, :added) == "-0.25 + -0.03 = -0.28"
  expect taxed(-0.03, 20, :included) == "-0.02 + -0.01 = -0.03"
  expect taxed(-0.09, 5, :added) == "-0.09 + 0.00 = -0.09"
}

test "a negative amount is taxed as the positive one is" (
  price: Price,
  rate: Percent,
  taxation: Taxation,
) {
  charged = apply_tax(price, rate, taxation) catch _ { return }
  refunded = apply_tax(-price, rate, taxation)
  expect add_up_taxed([charged, refunded]) == Taxed { net: 0, tax: 0, gross: 0 }
}

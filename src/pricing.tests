import ./sale { Quantity }

fn cost(quantity: Quantity, unit_price: Price) -> Price {
  full_price(Item { name: "Tea", quantity, unit_price, tax_code: 'A' })
}

test cost {
  :count(3), 1.29         => 3.87
  :kilograms(0.752), 1.99 => 1.50
  :kilograms(0.5), 0.01   => 0.01
  :pounds(0.499), 0.01    => 0.00
  :pounds(0), 9.99        => 0.00
}

test "a price that doesn't fit in 64 bits is refused" {
  largest = Price.units(Int.max_value())
  expect cost(:kilograms(1), largest) == largest
  expect cost(:kilograms(1.001), largest) fails :too_large
  expect cost(:count(2), largest) fails :too_large
}

fn savings(price: Price, reductions: [Reduction]) -> List<Price>? {
  reduced = try reduce(price, reductions.map(off => Discount { name: "Offer", off }))
  reduced.savings.map(saving => saving.amount)
}

test "a percentage is taken of what the discounts before it left" {
  expect savings(10, [:amount(2), :percent(10)]) == some([2.00, 0.80])
  expect savings(10, [:percent(10), :amount(2)]) == some([1.00, 2.00])
  expect savings(0.05, [:percent(50), :percent(100)]) == some([0.03, 0.02])
}

test "discounts may make an item free, but no cheaper" {
  expect savings(10, [:amount(4), :amount(6)]) == some([4.00, 6.00])
  expect savings(10, [:amount(4), :amount(6.01)]) is none
}

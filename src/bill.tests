import ./sale { Item, Price }
import ./samples {
  coupon, empty_bottles, exchange, groceries, item, marked, return_of, sale_of, swap_of,
}

fn summary(sale: Sale) -> List<Text> {
  Bill.of(sale).groups.map(each => {
    "{each.group.code} {each.taxed.net} + {each.taxed.tax} = {each.taxed.gross}"
  })
}

// A's goods cost 13.64 and B's 19.99, so they bear 1.22 and 1.78 of the basket's 3.00.
test "tax that's included comes out of each group's discounted goods" {
  expect summary(groceries()) == ["A 11.61 + 0.81 = 12.42", "B 15.30 + 2.91 = 18.21"]
  expect Bill.of(groceries()).total.gross == 30.63
}

test "tax that's added goes on each group's discounted goods" {
  sale = Sale { ..groceries(), taxation: :added }
  expect summary(sale) == ["A 12.42 + 0.87 = 13.29", "B 18.21 + 3.46 = 21.67"]
  expect Bill.of(sale).total.gross == 34.96
}

test "a group is summed up only if it has items, even free ones" {
  expect summary(sale_of([item("Bag", 0, 'B')])) == ["B 0.00 + 0.00 = 0.00"]
  expect summary(sale_of([])) == []
}

test "many small discounts don't all land on one group" {
  goods = sale_of([item("Tea", 0.02), item("Mug", 0.02, 'B')])
  sale = Sale { ..goods, basket_discounts: List.filled(2, coupon(0.01)) }
  expect Bill.of(sale).groups.map(each => each.taxed.gross) == [0.01, 0.01]
}

test "discounts that come to more than the goods are refused" {
  tea = item("Tea", 2)
  expect Bill.of(sale_of([tea, Item { ..tea, discounts: [coupon(2.01)] }])) fails :item_below_zero(
    1
  )
  expect Bill.of(Sale {
    ..sale_of([tea]),
    basket_discounts: [coupon(2.01)],
  }) fails :basket_below_zero

  expect Bill.of(Sale { ..sale_of([tea]), basket_discounts: [coupon(2)] }).total.gross == 0
}

test "an item needs a tax group" {
  expect Bill.of(sale_of([item("Tea", 2), item("Mug", 5, 'C')])) fails :unknown_tax_code(1)
}

test "a tax code has to be visible, and unlike the others" {
  code: Char = each('A', ' ', '\u{0}', '\u{1b}', '\u{301}', '\u{ad}', '\u{3164}')
  tax_groups: List<TaxGroup> = [TaxGroup { code: 'A', rate: 7 }, TaxGroup { code, rate: 19 }]
  expect Bill.of(Sale { items: [], tax_groups }) fails :bad_tax_code(1)
}

test "a total that doesn't fit in 64 bits is refused" {
  largest = item("Moon", Price.units(Int.max_value()))
  expect Bill.of(sale_of([largest])).total.gross == largest.unit_price
  expect Bill.of(sale_of([largest, item("Tea", 0.01, 'B')])) fails :too_large
}

// The claims would let this be refused, since they allow :too_large from half of the largest
// amount.
test "with added tax, a total is refused only once it doesn't fit in 64 bits" {
  net = 8_619_973_866_219_416_642  // With 7% on top, this is the largest amount.
  sale = Sale { ..sale_of([item("Moon", Price.units(net))]), taxation: :added }
  expect Bill.of(sale).total.gross.units == Int.max_value()
  expect Bill.of(Sale { ..sale, items: [item("Moon", Price.units(net + 1))] }) fails :too_large
  expect Bill.of(Sale { ..sale, items: sale.items + [item("Tea", 0.01, 'B')] }) fails :too_large
}

test "a group's row and the total are negative if more is returned than bought" {
  expect summary(empty_bottles()) == ["A 1.21 + 0.08 = 1.29", "B -1.68 + -0.32 = -2.00"]
  expect Bill.of(empty_bottles()).total.gross == -0.71
}

test "returning a whole sale gives back what it charged in each group" {
  expect summary(return_of(groceries()))
    == ["A -11.61 + -0.81 = -12.42", "B -15.30 + -2.91 = -18.21"]
}

test "each list of basket discounts is taken of its own goods, and spread over them" {
  expect summary(exchange()) == ["A 16.82 + 1.18 = 18.00", "B 30.25 + 5.75 = 36.00"]
}

// Taxed apart, the sides would have 0.01 and 0.00.
test "a group is taxed once, on what's bought less what's returned" {
  sale = Sale { ..swap_of(item("Nut", 0.08), item("Bolt", 0.07)), taxation: each(Taxation.all) }
  expect summary(sale) == ["A 0.01 + 0.00 = 0.01"]
}

test "a basket discount is limited by its own goods alone" {
  sale = swap_of(item("Tea", 5), item("Mug", 3))
  expect Bill.of(Sale { ..sale, basket_discounts: [coupon(4)] }).total.gross == -2
  expect Bill.of(Sale { ..sale, basket_discounts: [coupon(6)] }) fails :basket_below_zero
  expect Bill.of(Sale { ..sale, returned_basket_discounts: [coupon(3)] }).total.gross == 5
  too_much = Sale { ..sale, returned_basket_discounts: [coupon(3.01)] }
  expect Bill.of(too_much) fails :returned_basket_below_zero
  expect Bill.of(Sale { ..too_much, returned_items: [] }) fails :returned_basket_below_zero
}

test "a refusal gives a returned item's position among the returns" {
  var sale = swap_of(item("Tea", 5), item("Mug", 3))
  sale.returned_items.push(item("Jug", 1, 'Z'))
  expect Bill.of(sale) fails :returned_unknown_tax_code(1)
  sale.returned_items[1] = Item { ..item("Jug", 1), discounts: [coupon(1.01)] }
  expect Bill.of(sale) fails :returned_item_below_zero(1)
}

test "a side that doesn't fit in 64 bits is refused, though the other would cancel it" {
  moon = item("Moon", Price.units(Int.max_value()))
  even = swap_of(moon, moon)
  expect Bill.of(even).total.gross == 0
  expect Bill.of(Sale { ..even, items: [] }).total.gross.units == -Int.max_value()
  expect Bill.of(Sale { ..even, items: [moon, item("Tea", 0.01)] }) fails :too_large
  expect Bill.of(Sale { ..even, returned_items: [moon, item("Tea", 0.01)] }) fails :too_large
  expect Bill.of(Sale { ..even, taxation: :added }) fails :too_large
}

test "a basket discount that's more than the unmarked items is refused, bought or returned" {
  var sale = sale_of([item("Pen", 3), marked(item("Gift card", 50))])
  sale.basket_discounts = [coupon(3)]
  expect Bill.of(sale).total.gross == 50
  sale.basket_discounts = each([coupon(3.01)], [coupon(3), coupon(0.01)])
  expect Bill.of(sale) fails :basket_below_zero
  expect Bill.of(return_of(sale)) fails :returned_basket_below_zero
}

test "no fixed amount comes off a basket of only marked items" {
  sale = Sale { ..sale_of([marked(item("Gift card", 50))]), basket_discounts: [coupon(0.01)] }
  expect Bill.of(sale) fails :basket_below_zero
}

test "marked items count toward a side's 64 bits" {
  moon = marked(item("Moon", Price.units(Int.max_value())))
  expect Bill.of(sale_of([moon])).total.gross == moon.unit_price
  expect Bill.of(sale_of([moon, item("Tea", 0.01, 'B')])) fails :too_large
  expect Bill.of(Sale { ..sale_of([moon]), taxation: :added }) fails :too_large
}

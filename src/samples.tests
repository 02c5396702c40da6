// Sales for the tests of several modules.
import ./sale { Discount, Item, Payment, Price, Sale, TaxGroup }

pub fn item(name: Str, unit_price: Price, tax_code: Char = 'A') -> Item {
  Item { name, unit_price, tax_code }
}

pub fn marked(item: Item) -> Item { Item { ..item, skips_basket_discounts: true } }

pub fn coupon(amount: Price) -> Discount { Discount { name: "Coupon", off: :amount(amount) } }

pub fn sale_of(items: [Item]) -> Sale {
  Sale { items, tax_groups: [TaxGroup { code: 'A', rate: 7 }, TaxGroup { code: 'B', rate: 19 }] }
}

pub fn ten_percent_off(items: [Item]) -> Sale {
  var sale = sale_of(items)
  sale.tax_groups.push(TaxGroup { code: 'C', rate: 0 })
  sale.basket_discounts.push(Discount { name: "10% off", off: :percent(10) })
  sale
}

pub fn groceries() -> Sale {
  member = Discount { name: "Member 10%", off: :percent(10) }
  items = [
    item("Milk", 1.29),
    Item { ..item("Eggs", 3.10), quantity: :count(2) },
    Item { ..item("Bananas", 1.99), quantity: :kilograms(0.752), discounts: [member] },
    item("宇治抹茶入り玄米茶ティーバッグ", 4.80),
    Item {
      ..item("Stainless steel vacuum flask with two cups", 24.99, 'B'),
      discounts: [coupon(5)],
    },
  ]

  Sale {
    ..sale_of(items),
    shop: "Corner Shop",
    header: ["12 Mill Lane", "2027-01-06 14:05 #4711"],
    basket_discounts: [Discount { name: "Spring sale", off: :amount(3) }],
    payments: [Payment { name: "Voucher", amount: 10 }, Payment { name: "Cash", amount: 25 }],
    footer: ["Thank you!"],
  }
}

// All of a sale's goods, brought back.
pub fn return_of(sale: Sale) -> Sale {
  Sale {
    items: [],
    tax_groups: sale.tax_groups,
    taxation: sale.taxation,
    returned_items: sale.items,
    returned_basket_discounts: sale.basket_discounts,
  }
}

pub fn swap_of(bought: Item, returned: Item) -> Sale {
  Sale { ..sale_of([bought]), returned_items: [returned] }
}

pub fn empty_bottles() -> Sale {
  swap_of(item("Milk", 1.29), Item { ..item("Bottle", 0.25, 'B'), quantity: :count(8) })
}

pub fn exchange() -> Sale {
  Sale {
    ..sale_of([item("Jacket", 80, 'B'), item("Book", 20)]),
    basket_discounts: [Discount { name: "Sale", off: :percent(10) }],
    returned_items: [Item { ..item("Shoes", 50, 'B'), discounts: [coupon(5)] }],
    returned_basket_discounts: [Discount { name: "Winter", off: :percent(20) }],
    payments: [Payment { name: "Cash", amount: 60 }],
  }
}

import ./src/amount { Role }
import ./src/sale { Discount, Item, Payment, Price, TaxGroup }
import ./src/samples {
  coupon, empty_bottles, exchange, groceries, item, marked, return_of, sale_of, swap_of,
}

fn paper(printed: [Line]) -> Text {
  printed
    .map(line => if line.style is :plain { line.text } else { "{line.text} <{line.style}>" })
    .join("\n")
}

test "a receipt on 58 mm paper" {
  expect paper(lines(groceries(), 32)) == """
      Corner Shop <wide>
              12 Mill Lane
         2027-01-06 14:05 #4711
    --------------------------------
    Milk                      1.29 A
    Eggs  2 x 3.10            6.20 A
    Bananas  0.752 kg x 1.99  1.50 A
      Member 10%             -0.15
    宇治抹茶入り玄米茶ティーバッグ
                              4.80 A
    Stainless steel vacuum flask
    with two cups            24.99 B
      Coupon                 -5.00
    --------------------------------
    Subtotal                 33.63
    Spring sale              -3.00
    TOTAL     30.63 <wide>
    Voucher                  10.00
    Cash                     25.00
    Change                    4.37
    --------------------------------
    Rate        Net    Tax   Gross
    A 7%      11.61   0.81   12.42
    B 19%     15.30   2.91   18.21
    All       26.91   3.72   30.63
    --------------------------------
               Thank you!
    """

  expect total(groceries()) == 30.63
}

test "added tax comes before the total, and what isn't paid is still due" {
  payments: List<Payment> = [Payment { name: "Card", amount: 10 }]
  sale = Sale { ..sale_of([item("Tea", 10)]), taxation: :added, payments }
  expect paper(lines(sale, 18)) == """
    Tea        10.00 A
    ------------------
    Subtotal   10.00
    Tax         0.70
    TOTAL      10.70 <bold>
    Card       10.00
    Still due   0.70
    ------------------
    A 7%
      Net      10.00
      Tax       0.70
      Gross    10.70
    All
      Net      10.00
      Tax       0.70
      Gross    10.70
    """
}

test "a plain sale that's paid exactly has no subtotal and no change" {
  sale = Sale { ..sale_of([item("Tea", 2)]), payments: [Payment { name: "Card", amount: 2 }] }
  expect paper(lines(sale, 12)[..5]) == """
    Tea   2.00 A
    ------------
    TOTAL 2.00 <bold>
    Card  2.00
    ------------
    """
}

test "payments that don't fit in 64 bits are refused" {
  payments = List.filled(2, Payment { name: "Gold", amount: Price.units(Int.max_value()) })
  expect lines(Sale { ..groceries(), payments }, 48) fails :too_large
}

test "refunds follow the payments as negative amounts, and count against them" {
  payments: List<Payment> = [Payment { name: "Card", amount: 10 }]
  refunds: List<Payment> = [
    Payment { name: "Cash", amount: 5 },
    Payment { name: "None", amount: 0 },
  ]
  expect paper(lines(Sale { ..sale_of([item("Tea", 2)]), payments, refunds }, 16)[3..7]) == """
    Card     10.00
    Cash     -5.00
    None      0.00
    Change    3.00
    """
}

test "refunds that don't fit in 64 bits are refused, as is a sum that's due" {
  gold = Payment { name: "Gold", amount: Price.units(Int.max_value()) }
  expect lines(Sale { ..sale_of([]), refunds: [gold] }, 48) succeeds
  expect lines(Sale { ..sale_of([]), payments: [gold], refunds: [gold, gold] }, 48) fails :too_large
  expect lines(Sale { ..sale_of([item("Tea", 0.01)]), refunds: [gold] }, 48) fails :too_large
}

test "a gift copy lists the goods, and nothing about money" {
  sale = Sale { ..groceries(), gift_footer: ["Exchange within 30 days"] }
  expect paper(gift_lines(sale, 28)) == """
     Corner Shop <wide>
            12 Mill Lane
       2027-01-06 14:05 #4711
    ----------------------------
     GIFT RECEIPT <wide>
    1 x Milk
    2 x Eggs
    0.752 kg Bananas
    1 x 宇治抹茶入り玄米茶ティー
    バッグ
    1 x Stainless steel vacuum
    flask with two cups
    ----------------------------
      Exchange within 30 days
    """
}

test "a gift copy hides a price wherever the checkout wrote one" {
  sale = Sale {
    ..sale_of([item("Gift card 25.00", 25)]),
    shop: "All at 25.00",
    header: ["Paid 25.00"],
    footer: ["You earned 25 points"],
    gift_footer: ["Worth $25"],
  }

  printed = paper(gift_lines(sale, 32))
  expect printed.contains("1 x Gift card ***") and not printed.contains("25")
}

test "a gift copy hides a price that looks like a measure" {
  sale = sale_of([item("T-shirt 19.99 M", 19.99), item("Steak 12.99 kg", 12.99)])
  expect paper(gift_lines(sale, 32)[1..]) == "1 x T-shirt *** M\n1 x Steak *** kg"
}

test "a gift copy fits paper that's too narrow for the receipt" {
  expect lines(groceries(), 4) fails :too_narrow(7)
  expect paper(gift_lines(sale_of([item("Tea", 1000)]), 4))
    == "GIFT <bold>\nRECE <bold>\nIPT <bold>\n1 x\nTea"
}

test "returned items follow the bought ones, and a negative total leaves a refund due" {
  expect paper(lines(empty_bottles(), 32)) == """
    Milk                      1.29 A
    RETURNED <bold>
    Bottle  8 x 0.25         -2.00 B
    --------------------------------
    TOTAL     -0.71 <wide>
    Refund due                0.71
    --------------------------------
    Rate       Net     Tax   Gross
    A 7%      1.21    0.08    1.29
    B 19%    -1.68   -0.32   -2.00
    All      -0.47   -0.24   -0.71
    """

  expect total(empty_bottles()) == -0.71
}

// The lines that have amounts, on wide paper and with one space for each gap.
fn entries(sale: Sale) -> List<Text> {
  lines(sale, 80)
    .filter(line => not line.amounts.is_empty())
    .map(line => line.text.words().list().join(" "))
}

fn after_refund(amount: Price) -> Text {
  printed = entries(Sale { ..empty_bottles(), refunds: [Payment { name: "Cash", amount }] })
  printed[3..printed.size - 3].join(", ")
}

test after_refund {
  0.71 => "Cash -0.71"
  0.50 => "Cash -0.50, Refund due 0.21"
  1.00 => "Cash -1.00, Still due 0.29"
}

test "a whole sale that's returned has each amount but the unit prices with the opposite sign" {
  expect entries(return_of(groceries())).join("\n") == """
    Milk -1.29 A
    Eggs 2 x 3.10 -6.20 A
    Bananas 0.752 kg x 1.99 -1.50 A
    Member 10% 0.15
    宇治抹茶入り玄米茶ティーバッグ -4.80 A
    Stainless steel vacuum flask with two cups -24.99 B
    Coupon 5.00
    Subtotal -33.63
    Spring sale 3.00
    TOTAL -30.63
    Refund due 30.63
    A 7% -11.61 -0.81 -12.42
    B 19% -15.30 -2.91 -18.21
    All -26.91 -3.72 -30.63
    """
}

test "an exchange has one subtotal, and the returns' basket discounts follow the others" {
  expect entries(exchange()).join("\n") == """
    Jacket 80.00 B
    Book 20.00 A
    Shoes -50.00 B
    Coupon 5.00
    Subtotal 55.00
    Sale -10.00
    Winter 9.00
    TOTAL 54.00
    Cash 60.00
    Change 6.00
    A 7% 16.82 1.18 18.00
    B 19% 30.25 5.75 36.00
    All 47.07 6.93 54.00
    """
}

test "a fixed discount on the returns comes off in full, so the checkout has to share it out" {
  mug = item("Mug", 10)
  expect total(Sale { ..sale_of([mug, item("Jug", 10)]), basket_discounts: [coupon(5)] }) == 15
  expect total(return_of(Sale { ..sale_of([mug]), basket_discounts: [coupon(5)] })) == -5
  expect total(return_of(Sale { ..sale_of([mug]), basket_discounts: [coupon(2.50)] })) == -7.50
}

test "goods that come back one by one are each rounded anew" {
  cup = item("Cup", 9.95)
  expect total(ten_percent_off([cup, cup, cup])) == 26.86
  expect total(return_of(ten_percent_off([cup]))) == -8.95
}

test "a problem with the purchases is named before one with the returns, and spares a gift copy" {
  sale = Sale {
    ..sale_of([item("Tea", 2), item("Mug", 5, 'Z')]),
    returned_items: [Item { ..item("Jug", 1), discounts: [coupon(1.01)] }],
  }

  expect total(sale) fails :unknown_tax_code(1)
  expect lines(sale, 32) fails :unknown_tax_code(1)
  expect paper(gift_lines(sale, 32)[1..]) == "1 x Tea\n1 x Mug"
}

test "halves of a cent round away from zero, in a returned weight and in its added tax" {
  onions = Item { ..item("Onions", 0.49), quantity: :kilograms(0.5) }
  var sale = Sale { ..return_of(sale_of([onions])), taxation: :added }
  sale.tax_groups[0].rate = 10
  expect entries(sale)[..4]
    == ["Onions 0.500 kg x 0.49 -0.25 A", "Subtotal -0.25", "Tax -0.03", "TOTAL -0.28"]
}

test "an even swap has a row of zeros, and its gift copy lists only what was bought" {
  sale = swap_of(item("Shirt L", 19.99, 'B'), item("Shirt M", 19.99, 'B'))
  expect entries(sale)[2..] == ["TOTAL 0.00", "B 19% 0.00 0.00 0.00", "All 0.00 0.00 0.00"]
  expect paper(gift_lines(sale, 32)[1..]) == "1 x Shirt L"

  // A total of zero isn't negative.
  expect entries(Sale { ..sale, payments: [Payment { name: "Cash", amount: 1 }] })[4]
    == "Change 1.00"
}

test "a minus sign counts toward the width that's needed" {
  sale = return_of(sale_of([item("Coat", 100)]))
  expect lines(sale, 8) fails :too_narrow(9)
  expect paper(lines(sale, 9)[..3]) == "RETURNED <bold>\nCoat\n-100.00 A"
}

test "the heading of the returns wraps, and a free return has no minus sign" {
  sale = return_of(sale_of([item("Bag", 0)]))
  expect paper(lines(sale, 6)[..4]) == "RETURN <bold>\nED <bold>\nBag\n0.00 A"
}

test "a refund due that doesn't fit in 64 bits is refused" {
  sale = return_of(sale_of([item("Moon", Price.units(Int.max_value()))]))
  expect entries(sale)[2] == "Refund due 92233720368547758.07"
  expect lines(
    Sale { ..sale, payments: [Payment { name: "Cash", amount: 0.01 }] },
    48,
  ) fails :too_large
}

fn roles(sale: Sale) -> List<Role> {
  lines(sale, 32).flat_map(line => line.amounts.map(amount => amount.role))
}

test "the roles of a line's amounts tell returns and refunds from purchases and payments" {
  sale = Sale { ..empty_bottles(), refunds: [Payment { name: "Cash", amount: 0.50 }] }
  expect roles(sale)[..6]
    == [:item, :returned_unit_price, :returned_item, :total, :refund, :refund_due]
  expect roles(exchange())[3..10] == [
    :returned_item_discount,
    :subtotal,
    :basket_discount,
    :returned_basket_discount,
    :total,
    :payment,
    :change,
  ]
}

fn ten_percent_off(items: [Item]) -> Sale {
  var sale = sale_of(items)
  sale.tax_groups.push(TaxGroup { code: 'C', rate: 0 })
  sale.basket_discounts.push(Discount { name: "10% off", off: :percent(10) })
  sale
}

const shirt = item("Shirt", 40, 'B')
const gift_card = item("Gift card", 50, 'C')

test "a percentage off the basket leaves a marked item out" {
  sale = ten_percent_off([shirt, marked(gift_card)])
  expect total(sale) == 86
  expect entries(sale).join("\n") == """
    Shirt 40.00 B
    Gift card 50.00 C
    Subtotal 90.00
    10% off -4.00
    TOTAL 86.00
    Still due 86.00
    B 19% 30.25 5.75 36.00
    C 0% 50.00 0.00 50.00
    All 80.25 5.75 86.00
    """
}

test "without its mark an item is discounted, and prints the same" {
  plain = ten_percent_off([shirt, gift_card])
  expect entries(plain)[3..5] == ["10% off -9.00", "TOTAL 81.00"]
  expect entries(plain)[7] == "C 0% 45.00 0.00 45.00"

  sale = ten_percent_off([shirt, marked(gift_card)])
  columns: Columns = each(8, 16, 32)
  expect lines(sale, columns).split_where(is_rule).first()
    == lines(plain, columns).split_where(is_rule).first()
  expect gift_lines(sale, columns) == gift_lines(plain, columns)
}

fn is_rule(line: Line) -> Bool { line.text.starts_with("---") }

test "a fixed amount off the basket is spread over the unmarked items" {
  deposit = Item { ..item("Deposit", 0.25, 'B'), quantity: :count(12) }
  sale = Sale {
    ..sale_of([item("Bread", 6), item("Beer", 12, 'B'), marked(deposit)]),
    basket_discounts: [Discount { name: "Voucher", off: :amount(3) }],
  }

  expect entries(sale).join("\n") == """
    Bread 6.00 A
    Beer 12.00 B
    Deposit 12 x 0.25 3.00 B
    Subtotal 21.00
    Voucher -3.00
    TOTAL 18.00
    Still due 18.00
    A 7% 4.67 0.33 5.00
    B 19% 10.92 2.08 13.00
    All 15.59 2.41 18.00
    """
}

fn book_and_pen() -> Sale {
  book = Item { ..item("Book", 20), discounts: [Discount { name: "Damaged", off: :amount(2) }] }
  Sale {
    ..sale_of([marked(book), item("Pen", 10, 'B')]),
    basket_discounts: [
      Discount { name: "Voucher", off: :amount(2) },
      Discount { name: "Half price", off: :percent(50) },
    ],
  }
}

test "a marked item keeps its own discounts, and the basket's are taken of the rest in turn" {
  expect entries(book_and_pen()).join("\n") == """
    Book 20.00 A
    Damaged -2.00
    Pen 10.00 B
    Subtotal 28.00
    Voucher -2.00
    Half price -4.00
    TOTAL 22.00
    Still due 22.00
    A 7% 16.82 1.18 18.00
    B 19% 3.36 0.64 4.00
    All 20.18 1.82 22.00
    """
}

test "a percentage off a basket of only marked items prints as zero" {
  expect entries(ten_percent_off([marked(gift_card)]))[1..4]
    == ["Subtotal 50.00", "10% off 0.00", "TOTAL 50.00"]
}

test "a marked item doesn't draw a spare cent to its group" {
  sale = Sale {
    items: [item("Nut", 1), item("Bolt", 1, 'B'), marked(item("Deposit", 5, 'B'))],
    basket_discounts: [coupon(0.01)],
    tax_groups: [TaxGroup { code: 'A', rate: 10 }, TaxGroup { code: 'B', rate: 20 }],
    taxation: :added,
  }

  expect entries(sale)[3..].join("\n") == """
    Subtotal 7.00
    Coupon -0.01
    Tax 1.30
    TOTAL 8.29
    Still due 8.29
    A 10% 0.99 0.10 1.09
    B 20% 6.00 1.20 7.20
    All 6.99 1.30 8.29
    """
}

test "a returned item that's marked is given back at what was charged for it" {
  expect entries(return_of(book_and_pen()))[3..].join("\n") == """
    Subtotal -28.00
    Voucher 2.00
    Half price 4.00
    TOTAL -22.00
    Refund due 22.00
    A 7% -16.82 -1.18 -18.00
    B 19% -3.36 -0.64 -4.00
    All -20.18 -1.82 -22.00
    """
}

test "a gift copy hides a price that a hyphen joins to its currency, and all of its cents" {
  (name, shown) = each(
    ("25-Euro-Gutschein", "***-Euro-Gutschein"),
    ("25-€-Gutschein", "***-€-Gutschein"),
    ("25-dollar gift card", "***-dollar gift card"),
    ("Card €−25", "Card €−***"),
    ("Tröja 199:50 kr", "Tröja *** kr"),
    ("Camiseta 19'99 €", "Camiseta *** €"),
    ("Scarf £19·99", "Scarf £***"),
  )

  sale = sale_of([item(name, 25)])
  expect paper(gift_lines(sale, 32)[1..]) == "1 x {shown}"
  expect lines(sale, 32)[0].text.starts_with("{name} ")
}

test "a hyphen, an apostrophe or a colon doesn't make a number a price" {
  name = each("6-pack of cola", "5-Europa-Karten", "Levi's 501", "Clock 12:30")
  printed = gift_lines(Sale { ..sale_of([item(name, 25)]), header: ["2027-01-06 14:05 #4711"] }, 32)
  expect printed[0].text.trim() == "2027-01-06 14:05 #4711" and printed[3].text == "1 x {name}"
}

// The lines under the last rule.
fn footer_of(text: Str, columns: Columns = 32) -> Text {
  printed = lines(Sale { ..sale_of([]), footer: [text] }, columns)
  paper(printed.split_where(is_rule).last() else never)
}

// The same lines, without the spaces that center them.
fn footer_rows(text: Str, columns: Columns) -> List<Text> {
  footer_of(text, columns).lines().map(row => copy row.trim())
}

// How a gift copy lists one piece that has this name.
fn gift_entry(name: Str) -> Text { paper(gift_lines(sale_of([item(name, 25)]), 32)[1..]) }

test "an amount in a footer goes to the next line with its minus sign and its currency" {
  amount = each("-$5.00", "-US$5.00", "-CHF\u{a0}5.00", "-R$\u{a0}5,00")
  indent = " ".repeat((32 - amount.char_count()) / 2)
  expect footer_of("Your loyalty balance is now {amount}")
    == "  Your loyalty balance is now\n{indent}{amount}"
}

test "an em dash for the cents shows a price, but doesn't stay with it as a hyphen does" {
  expect gift_entry("Card 25,— only") == "1 x Card ***,— only"
  expect footer_rows("Saldo....2500,-", 14) == ["Saldo....", "2500,-"]
  expect footer_rows("Saldo....2500,—", 14) == ["Saldo....2500,", "—"]
}

test "a figure space holds an amount together, but doesn't group thousands as a thin one does" {
  expect footer_rows("Price 1\u{2007}299,00\u{2007}€", 12) == ["Price", "1\u{2007}299,00\u{2007}€"]
  expect gift_entry("TV 1\u{2007}299,00 €") == "1 x TV 1\u{2007}*** €"
  expect gift_entry("TV 1\u{2009}299,00 €") == "1 x TV *** €"
}

test "a currency between two numbers goes with the later one if they don't fit on a line" {
  expect footer_rows("5.00\u{a0}€\u{a0}4711", 11) == ["5.00\u{a0}€\u{a0}4711"]
  expect footer_rows("5.00\u{a0}€\u{a0}4711", 8) == ["5.00\u{a0}", "€\u{a0}4711"]
}

test "a footer still wraps after a hyphen" {
  expect footer_of("Please keep this for any after-sales service")
    == "Please keep this for any after-\n         sales service"
}

test "a gift copy keeps a date after a row of dots, and hides a price there" {
  sale = Sale {
    ..sale_of([]),
    header: ["Date......07.01.2027", "Price......19.99"],
    gift_footer: ["Return by......06.02.27"],
  }

  printed = gift_lines(sale, 32).map(line => copy line.text.trim())
  expect printed[..2] == ["Date......07.01.2027", "Price.....***"]
  expect printed[5] == "Return by......06.02.27"
}

test "a gift copy hides a day before a month that isn't English, and a number beside 元" {
  sale = Sale { ..sale_of([]), header: ["Date......15 février", "2027/01/07 元町店"] }
  expect gift_lines(sale, 32)[..2].map(line => copy line.text.trim())
    == ["Date.....*** février", "2027/01/*** 元町店"]
}

test "a gift copy keeps a price in a currency that isn't listed" {
  name = each("25 pounds", "25ドル")
  expect gift_entry(name) == "1 x {name}"
}

fn milk_sale(name: Str, discount: Str, payment: Str) -> Sale {
  discounts: List<Discount> = [Discount { name: discount, off: :amount(0.10) }]
  milk = Item { ..item(name, 1.29), quantity: :count(2), discounts }
  Sale { ..sale_of([milk]), payments: [Payment { name: payment, amount: 5 }] }
}

test "a name that ends in a line feed prints no blank line" {
  (read, typed) = (milk_sale("Milk\n", "Coupon\r\n", "Cash\n"), milk_sale("Milk", "Coupon", "Cash"))
  expect paper(lines(read, 32)[..6]) == """
    Milk  2 x 1.29            2.58 A
      Coupon                 -0.10
    --------------------------------
    TOTAL      2.48 <wide>
    Cash                      5.00
    Change                    2.52
    """

  expect lines(read, 32) == lines(typed, 32) and gift_lines(read, 32) == gift_lines(typed, 32)
}

test "a line feed anywhere else begins a new line" {
  expect paper(lines(sale_of([item("Tea\nbags", 1.29)]), 32)[..2])
    == "Tea\nbags                      1.29 A"
  expect paper(gift_lines(sale_of([item("\nTea", 1.29)]), 32)[1..]) == "1 x\nTea"
  expect footer_of("Bye\n") == "              Bye\n"
}

test "a line feed at the end of the shop's name makes it two lines, which aren't double-width" {
  heading = lines(Sale { ..sale_of([]), shop: "Shop\n" }, 32).split_where(is_rule)[0]
  expect paper(heading) == "              Shop <bold>\n <bold>"
  expect paper(lines(Sale { ..sale_of([]), shop: "Shop" }, 32).split_where(is_rule)[0])
    == "      Shop <wide>"
}

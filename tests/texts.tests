// How names and other texts are printed: the amounts in them, and their line feeds.
import ../receipt { gift_lines, lines }
import ../src/sale { Discount, Item, Payment, Sale }
import ../src/samples { item, sale_of }
import ./printed { footer_of, footer_rows, gift_entry, is_rule, paper }

fn milk_sale(name: Str, discount: Str, payment: Str) -> Sale {
  discounts: List<Discount> = [Discount { name: discount, off: :amount(0.10) }]
  milk = Item { ..item(name, 1.29), quantity: :count(2), discounts }
  Sale { ..sale_of([milk]), payments: [Payment { name: payment, amount: 5 }] }
}

test "an amount in a footer goes to the next line with its minus sign and its currency" {
  amount = each("-$5.00", "-US$5.00", "-CHF\u{a0}5.00", "-R$\u{a0}5,00")
  indent = " ".repeat((32 - amount.char_count()) / 2)
  expect footer_of("Your loyalty balance is now {amount}")
    == "  Your loyalty balance is now\n{indent}{amount}"
}

test "a footer still wraps after a hyphen" {
  expect footer_of("Please keep this for any after-sales service")
    == "Please keep this for any after-\n         sales service"
}

test "a currency between two numbers goes with the later one if they don't fit on a line" {
  expect footer_rows("5.00\u{a0}€\u{a0}4711", 11) == ["5.00\u{a0}€\u{a0}4711"]
  expect footer_rows("5.00\u{a0}€\u{a0}4711", 8) == ["5.00\u{a0}", "€\u{a0}4711"]
}

test "an em dash for the cents shows a price, but doesn't stay with it as a hyphen does" {
  expect gift_entry("Card 25,— only") == "1 x Card ***,— only"
  expect footer_rows("Saldo....2500,-", 14) == ["Saldo....", "2500,-"]
  expect footer_rows("Saldo....2500,—", 14) == ["Saldo....2500,", "—"]
}

test "a figure space holds an amount together, but doesn't group thousands as a thin one does" {
  expect footer_rows("Price 1\u{2007}299,00\u{2007}€", 12) == ["Price", "1\u{2007}299,00\u{2007}€"]
  expect gift_entry("TV 1\u{2007}299,00 €") == "1 x TV 1\u{2007}*** €"
  expect gift_entry("TV 1\u{2009}299,00 €") == "1 x TV *** €"
}

test "a name that ends in a line feed prints no blank line" {
  (read, typed) = (milk_sale("Milk\n", "Coupon\r\n", "Cash\n"), milk_sale("Milk", "Coupon", "Cash"))
  expect paper(lines(read, 32)[..6]) == """
    Milk  2 x 1.29            2.58 A
      Coupon                 -0.10
    --------------------------------
    TOTAL      2.48 <wide>
    Cash                      5.00
    Change                    2.52
    """

  expect lines(read, 32) == lines(typed, 32) and gift_lines(read, 32) == gift_lines(typed, 32)
}

test "a line feed anywhere else begins a new line" {
  expect paper(lines(sale_of([item("Tea\nbags", 1.29)]), 32)[..2])
    == "Tea\nbags                      1.29 A"
  expect paper(gift_lines(sale_of([item("\nTea", 1.29)]), 32)[1..]) == "1 x\nTea"
  expect footer_of("Bye\n") == "              Bye\n"
}

test "a line feed at the end of the shop's name makes it two lines, which aren't double-width" {
  heading = lines(Sale { ..sale_of([]), shop: "Shop\n" }, 32).split_where(is_rule)[0]
  expect paper(heading) == "              Shop <bold>\n <bold>"
  expect paper(lines(Sale { ..sale_of([]), shop: "Shop" }, 32).split_where(is_rule)[0])
    == "      Shop <wide>"
}

// What a gift copy lists, which prices it hides, and which numbers it keeps.
import ../receipt { gift_lines, lines }
import ../src/sale { Sale }
import ../src/samples { groceries, item, sale_of }
import ./printed { gift_entry, paper }

test "a gift copy lists the goods, and nothing about money" {
  sale = Sale { ..groceries(), gift_footer: ["Exchange within 30 days"] }
  expect paper(gift_lines(sale, 28)) == """
     Corner Shop <wide>
            12 Mill Lane
       2027-01-06 14:05 #4711
    ----------------------------
     GIFT RECEIPT <wide>
    1 x Milk
    2 x Eggs
    0.752 kg Bananas
    1 x 宇治抹茶入り玄米茶ティー
    バッグ
    1 x Stainless steel vacuum
    flask with two cups
    ----------------------------
      Exchange within 30 days
    """
}

test "a gift copy fits paper that's too narrow for the receipt" {
  expect lines(groceries(), 4) fails :too_narrow(7)
  expect paper(gift_lines(sale_of([item("Tea", 1000)]), 4))
    == "GIFT <bold>\nRECE <bold>\nIPT <bold>\n1 x\nTea"
}

test "a gift copy hides a price wherever the checkout wrote one" {
  sale = Sale {
    ..sale_of([item("Gift card 25.00", 25)]),
    shop: "All at 25.00",
    header: ["Paid 25.00"],
    footer: ["You earned 25 points"],
    gift_footer: ["Worth $25"],
  }

  printed = paper(gift_lines(sale, 32))
  expect printed.contains("1 x Gift card ***") and not printed.contains("25")
}

test "a gift copy hides a price that looks like a measure" {
  sale = sale_of([item("T-shirt 19.99 M", 19.99), item("Steak 12.99 kg", 12.99)])
  expect paper(gift_lines(sale, 32)[1..]) == "1 x T-shirt *** M\n1 x Steak *** kg"
}

test "a gift copy hides a price that a hyphen joins to its currency, and all of its cents" {
  (name, shown) = each(
    ("25-Euro-Gutschein", "***-Euro-Gutschein"),
    ("25-€-Gutschein", "***-€-Gutschein"),
    ("25-dollar gift card", "***-dollar gift card"),
    ("Card €−25", "Card €−***"),
    ("Tröja 199:50 kr", "Tröja *** kr"),
    ("Camiseta 19'99 €", "Camiseta *** €"),
    ("Scarf £19·99", "Scarf £***"),
  )

  sale = sale_of([item(name, 25)])
  expect paper(gift_lines(sale, 32)[1..]) == "1 x {shown}"
  expect lines(sale, 32)[0].text.starts_with("{name} ")
}

test "a gift copy hides a day before a month that isn't English, and a number beside 元" {
  sale = Sale { ..sale_of([]), header: ["Date......15 février", "2027/01/07 元町店"] }
  expect gift_lines(sale, 32)[..2].map(line => copy line.text.trim())
    == ["Date.....*** février", "2027/01/*** 元町店"]
}

test "a hyphen, an apostrophe or a colon doesn't make a number a price" {
  name = each("6-pack of cola", "5-Europa-Karten", "Levi's 501", "Clock 12:30")
  printed = gift_lines(Sale { ..sale_of([item(name, 25)]), header: ["2027-01-06 14:05 #4711"] }, 32)
  expect printed[0].text.trim() == "2027-01-06 14:05 #4711" and printed[3].text == "1 x {name}"
}

test "a gift copy keeps a date after a row of dots, and hides a price there" {
  sale = Sale {
    ..sale_of([]),
    header: ["Date......07.01.2027", "Price......19.99"],
    gift_footer: ["Return by......06.02.27"],
  }

  printed = gift_lines(sale, 32).map(line => copy line.text.trim())
  expect printed[..2] == ["Date......07.01.2027", "Price.....***"]
  expect printed[5] == "Return by......06.02.27"
}

test "a gift copy keeps a price in a currency that isn't listed" {
  name = each("25 pounds", "25ドル")
  expect gift_entry(name) == "1 x {name}"
}

import unicode
import ./notations { Cents, Notation, dashes, joiners }
import ./sale { Price }

// ---- Examples ----

test hide_prices {
  "Gift card 25.00"         => "Gift card ***"
  "Was 1,299.00, now 9,99." => "Was ***, now ***."
  "5.00,6.00"               => "***"
  "SAVE12.50NOW"            => "SAVE***NOW"
  "$25 or 25 € or $.99"     => "$*** or *** € or $***"
  "Voucher 50 EUR"          => "Voucher *** EUR"
  "商品券１，０００円分"    => "商品券***円分"
  "Card 25.\u{ad}00"        => "Card ***"
  "25.00 large"             => "*** large"
  "T-shirt 19.99 M"         => "T-shirt *** M"
  "Steak 12.99 kg"          => "Steak *** kg"
  "Rioja 2019 0.75 l"       => "Rioja 2019 *** l"
  "Cola 1.50L"              => "Cola ***L"
  "Milk 3.25% fat"          => "Milk ***% fat"
}

test "numbers that aren't prices stay" {
  text = each(
    "Rioja 2019 0.750 l",
    "Cola 1.5L",
    "Milk 3.5% fat",
    "Socks, size 10",
    "No.12 brush",
    "牛乳，12本",
    "06.01.27 14:05 #4711",
    "6.1.27, 06.01.2027 or 2027.01.06",
    "٠٦.٠١.٢٧",
    "1.-3. Mai, Fr 06.01.27",
    "BBQ rub 200 g, Liqueur 50 cl, 500 krówki, 3 рубашки, 1080p",
    "In € or EUR. 30 days, or in €. 14 days",
    "1,000 pins",
    "Levi's 501, Levi’s, 万年筆, 2万年筆, 10\u{a0}kg, Dr.\u{202f}Oetker",
    "1 000 pins, 06.01.27 123",
    "Kellogg's 500 g, 5'11, 2万個, 3千葉",
    "👨\u{200d}👩\u{200d}👧 cafe\u{301} 2",
    "",
  )

  expect hide_prices(text) == text
}

// ---- A number with cents ----

const neighbors: List<Text> = ["", " ", ".", ",", "-", "%", "\n", "\u{200b}", "M", "kg", "é", "茶"]

test "a price is hidden among other points, commas and characters that take no room" {
  expect hide_prices("T-shirt.....19.99") == "T-shirt....***"
  expect hide_prices("Café.19.99") == "Café***"
  expect hide_prices("Tee 19.99,2 for 35") == "Tee *** for 35"
  expect hide_prices("Sofa 1.299.00") == "Sofa ***"
  expect hide_prices("Card 25.\u{200b}00 or 25\u{2060}.0\u{301}0") == "Card *** or ***"
  expect hide_prices("$\u{200b}25 or 25 E\u{200d}UR") == "$\u{200b}*** or *** E\u{200d}UR"
}

test "all of a price is hidden, however its thousands and its cents are marked" {
  expect hide_prices("TV 1 299,00 €") == "TV *** €"
  expect hide_prices("TV 1'299.00") == "TV ***"
  expect hide_prices("TV $1\u{a0}299") == "TV $***"
  expect hide_prices("Tee ١٩٫٩٩") == "Tee ***"
  expect hide_prices("商品券1万円、1万5000円") == "商品券***円、***円"
  expect hide_prices("상품권 5만원") == "상품권 ***원"
}

test "an apostrophe, a magnitude or a number that's only next to a price stays" {
  expect hide_prices("Levi's 19.99's 9.99千葉") == "Levi's ***'s ***千葉"
  expect hide_prices("Tea 19.99 100 g, size 10 19.99") == "Tea *** 100 g, size 10 ***"
}

test "any amount is hidden when it's written as a receipt writes it" (price: Price) {
  expect hide_prices("Card {price} only") == "Card *** only"
}

test "a price is hidden whatever stands on each side of it" {
  pairs = neighbors.flat_map(first => neighbors.map(second => first + second))
  for before in pairs {
    for after in pairs { expect not hide_prices("{before}19.99{after}").contains("9") }
  }
}

test "a word that's an amount is hidden in any text" (before: Text, price: Price, after: Text) {
  expect not hide_prices("{before} {price} {after}").words().has("{price}")
}

test "no figure of a price is left, in any notation" (cents: Cents) {
  for notation in Notation.all {
    expect hide_prices("Card {notation.amount(cents)} only") == "Card *** only"
    expect hide_prices("Card ${notation.whole(cents)} only") == "Card $*** only"
    expect hide_prices("Card {notation.whole(cents)} € only") == "Card *** € only"
  }
}

// ---- A number beside a currency ----

table Currency     | text: Str {
  sign             | "£"
  wide_sign        | "￥"
  country_and_sign | "HK$"
  code             | "NZD"
  other_code       | "INR"
  wide_code        | "ＵＳＤ"
  word             | "Euro"
  other_word       | "pesos"
  short            | "kr"
  abbreviated      | "Rs."
  accented         | "Kč"
  cyrillic         | "руб"
}

test "a price without cents is hidden by its currency, or by a dash in place of the cents" {
  expect hide_prices("Gutschein 25,- €") == "Gutschein ***,- €"
  expect hide_prices("Gutschein Fr. 25.–") == "Gutschein Fr. ***.–"
  expect hide_prices("Card 500 SEK, 500 kr or 100 zł") == "Card *** SEK, *** kr or *** zł"
  expect hide_prices("Card Rs. 500") == "Card Rs. ***"
  expect hide_prices("Card 25 US$") == "Card *** US$"
  expect hide_prices("Card EUR: 25") == "Card EUR: ***"
  expect hide_prices("Refund $-25") == "Refund $-***"
  expect hide_prices("Card ２５ＥＵＲ") == "Card ***ＥＵＲ"
}

test "a number is hidden on either side of a currency, however the two are joined" (
  cents: Cents,
  notation: Notation,
) {
  number = notation.whole(cents)
  for currency in Currency.all {
    for gap in ["", " ", "\u{a0}", ": ", "-", " -"] {
      expect hide_prices("券 {currency.text}{gap}{number} only")
        == "券 {currency.text}{gap}*** only"
    }

    for gap in ["", " ", "\u{a0}", ",- ", ".– ", ":- "] {
      expect hide_prices("Card {number}{gap}{currency.text}券") == "Card ***{gap}{currency.text}券"
    }
  }
}

test "one hyphen or minus sign doesn't part a number from its currency, but two do" (
  cents: Cents,
  notation: Notation,
  currency: Currency,
) {
  number = notation.whole(cents)
  for dash in dashes {
    expect hide_prices("券 {currency.text}{dash}{number} only")
      == "券 {currency.text}{dash}*** only"
    expect hide_prices("Card {number}{dash}{currency.text}券") == "Card ***{dash}{currency.text}券"
    expect hide_prices("Card {number},{dash} only") == "Card ***,{dash} only"

    apart = "{currency.text}{dash}{dash}{number}{dash}{dash}{currency.text}"
    expect hide_prices(apart) == apart
  }
}

// ---- Numbers that are joined ----

// A number, and the words on each side of it.
table Figures | before: Str | number: Str | after: Str {
  count       | ""          | "7"         | ""
  wide_count  | ""          | "１２"      | ""
  measure     | ""          | "0.75000"   | " l"
  date        | ""          | "06.01.27"  | ""
  cents       | ""          | "19.99"     | ""
  thousands   | ""          | "1'299.00"  | ""
  signed      | "£"         | "19"        | ""
  named       | ""          | "50"        | " kr"
  dashed      | ""          | "25"        | ",-"
}

test "numbers that are joined are hidden together if one is a price, and otherwise stay" (
  first: Figures,
  middle: List<Figures>,
  last: Figures,
) {
  run = [first] + middle + [last]
  (before, after) = ("Card {first.before}", "{last.after} only")
  has_price = first is :signed
    or last is :named | :dashed
    or run.any(figures => figures is :cents | :thousands)
  for joiner in joiners {
    text = "{before}{run.map(figures => figures.number).join(joiner)}{after}"
    expect hide_prices(text) == if has_price { "{before}***{after}" } else { text }
  }
}

test "a colon, an apostrophe or a raised dot that has no digit on one side stays" {
  for joiner in joiners {
    expect hide_prices("Size 7 {joiner}19.99{joiner} 7") == "Size 7 {joiner}***{joiner} 7"
    expect hide_prices("7{joiner}{joiner}19.99{joiner}x") == "7{joiner}{joiner}***{joiner}x"
  }
}

// ---- Dates, and rows of dots ----

type Day = Int where 1 <= it <= 31
type Month = Int where 1 <= it <= 12
type Year = Int where 2000 <= it <= 2099

const leaders: List<Text> = [" ", "..", "......", " ......", ". . . .", "….", "...\u{200b}."]

test "a price after a point isn't taken for a date that no calendar has" {
  expect hide_prices("Tee size 1.45.99") == "Tee size ***"
  expect hide_prices("Shoe 42.19.99") == "Shoe ***"
}

// A date has a day, a month and a year, in one of the three orders that are in use.
test "two digits after a point stay only as part of a date" {
  third = each("27", "99")
  for first in 0..100 {
    for second in 0..100 {
      text = "{first}.{second.zero_pad(2)}.{third}"
      day_first = 1 <= first <= 31 and 1 <= second <= 12
      month_first = 1 <= first <= 12 and 1 <= second <= 31
      year_first = first >= 10 and 1 <= second <= 12 and third == "27"
      expect hide_prices(text) == if day_first or month_first or year_first { text } else { "***" }
    }
  }
}

test "a date stays after a row of dots, as it does after a space" (
  day: Day,
  month: Month,
  year: Year,
) {
  (dd, mm, yy) = (day.zero_pad(2), month.zero_pad(2), (year % 100).zero_pad(2))
  name = [
    "January", "Feb", "MARCH", "Apr", "May", "June", "JUL", "Aug", "Sept", "Oct", "Nov", "Dec",
  ][month - 1]
  var dates: List<Text> = [
    "{dd} {name} {year}",
    "{dd}-{name}-{yy}",
    "{dd}th {name}",
    "{dd}{name}{yy}",
  ]
  for gap in [".", "/", "-", "–", ". "] {
    for parts in [
      [dd, mm, yy],
      [mm, dd, "{year}"],
      ["{day}", "{month}", yy],
      [yy, mm, dd],
      ["{year}", mm, dd],
    ] {
      dates.push(parts.join(gap))
    }
  }

  for date in dates {
    for leader in leaders {
      for after in ["", ".", " 14:05", "·14:05", ", please"] {
        text = "Return by{leader}{date}{after}"
        expect hide_prices(text) == text
      }
    }
  }
}

test "a price after a row of dots is hidden" (cents: Cents, notation: Notation) {
  for leader in leaders {
    shown = hide_prices("Price{leader}{notation.amount(cents)} only")
    expect not shown.char_list().any(unicode.is_digit)
  }
}

test "two digits after a row of dots are hidden unless they begin a date" {
  rest = each(
    "",
    " each",
    ":05",
    "/12",
    "/13/14",
    "/12/145",
    "/12-14",
    "/12/14.99",
    ".12.14.99",
    " 12 14",
    " may be spent",
    " Marzipan 2027",
    ". May you enjoy it",
    "\nMay 2027",
  )

  expect hide_prices("Card......25{rest}").starts_with("Card.....***")
  expect hide_prices("Card......32 May") == "Card.....*** May"
}

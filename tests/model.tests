// Compares what's on the paper with a slow, plain model, which counts in cents and calls nothing of
// the library's.
import unicode
import ../receipt { gift_lines, lines, total }
import ../src/page { Columns, Line }
import ../src/sale {
  Discount, Item, Money, Payment, Problem, Quantity, Reduction, Sale, TaxGroup, Taxation,
  Thousandths,
}

// ---- What's generated, and the sale that's made of it ----

type Cents = Int where 0 <= it <= 20_000

// The columns of real rolls, and of narrower paper.
type RollWidth = Int where 4 <= it <= 50

table Name | text: Str {
  blank    | ""
  short    | "Tea"
  long     | "Stainless steel vacuum flask with two cups"
  unbroken | "Donaudampfschifffahrtsgesellschaft"
  wide     | "宇治抹茶入り玄米茶ティーバッグ"
  mixed    | "Cafe\u{301} 緑茶\u{1b}p\n👍"
  numbered | "7UP 6-pack, 1.5 l"
  priced   | "T-shirt 19.99M"
}

// The name as the paper shows it, with a space in place of a command.
fn Name.shown(self) -> Text { @text.replace("\u{1b}", " ") }

table Group | code: Char | rate: Int | title: Str {
  exempt    | 'A'        | 0         | "A 0%"
  reduced   | '軽'       | 8000      | "軽 8%"
  odd       | 'C'        | 8875      | "C 8.875%"
  standard  | 'D'        | 20_000    | "D 20%"
  slight    | '1'        | 50        | "1 0.05%"
}

type Few = Int where 1 <= it <= 30
type WeightUnits = Int where 0 <= it <= 20_000
type RateUnits = Int where 0 <= it <= 100_000
type Measure = pieces(Few) | grams(WeightUnits) | thousandths_of_a_pound(WeightUnits)
type Off = cents(Cents) | thousandths_of_a_percent(RateUnits)
data Offer { name: Name, off: Off }
type Offers = List<Offer> where it.size <= 3

data Purchase {
  name: Name,
  measure: Measure,
  price: Cents,
  group: Group,
  offers: Offers,
  is_marked: Bool = false,
}

data Tender { name: Name, cents: Cents }
data Basket { purchases: List<Purchase> = [], offers: Offers = [] }

fn Basket.unmarked(self) -> Basket {
  Basket { ..self, purchases: @purchases.map(each => Purchase { ..each, is_marked: false }) }
}

data Visit {
  bought: Basket,
  returned: Basket,
  taxation: Taxation,
  paid: List<Tender>,
  refunded: List<Tender>,
}

fn Visit.goods(self) -> List<Purchase> { @bought.purchases + @returned.purchases }

fn Visit.without_returns(self) -> Visit { Visit { ..self, returned: Basket {}, refunded: [] } }

fn discounts(offers: [Offer]) -> List<Discount> {
  offers.map(offer => {
    off: Reduction = match offer.off {
      :cents(cents) => :amount(Money.units(cents))
      :thousandths_of_a_percent(rate) => :percent(Thousandths.units(rate))
    }

    Discount { name: offer.name.text, off }
  })
}

fn item_of(purchase: Purchase) -> Item {
  quantity: Quantity = match purchase.measure {
    :pieces(count) => :count(count)
    :grams(grams) => :kilograms(Thousandths.units(grams))
    :thousandths_of_a_pound(weight) => :pounds(Thousandths.units(weight))
  }

  Item {
    name: purchase.name.text,
    quantity,
    unit_price: Money.units(purchase.price),
    tax_code: purchase.group.code,
    discounts: discounts(purchase.offers),
    skips_basket_discounts: purchase.is_marked,
  }
}

fn payment_of(tender: Tender) -> Payment {
  Payment { name: tender.name.text, amount: Money.units(tender.cents) }
}

const shop = "茶屋 Tea House"

fn sale_of(visit: Visit) -> Sale {
  Sale {
    shop,
    header: ["12 Mill Lane", "Till 3", "06.01.27 14:05"],
    footer: ["Thank you!", "You have 1250 points", "Come again"],
    gift_footer: ["Exchange within 30 days", "Keep this copy", "Enjoy!"],
    items: visit.bought.purchases.map(item_of),
    basket_discounts: discounts(visit.bought.offers),
    tax_groups: Group.all.map(group => TaxGroup {
      code: group.code,
      rate: Thousandths.units(group.rate),
    }),
    taxation: visit.taxation,
    payments: visit.paid.map(payment_of),
    returned_items: visit.returned.purchases.map(item_of),
    returned_basket_discounts: discounts(visit.returned.offers),
    refunds: visit.refunded.map(payment_of),
  }
}

// ---- The model ----

fn rounded(numerator: Int, denominator: Int) -> Int {
  numerator.sign() * ((2 * numerator.abs() + denominator) / (2 * denominator))
}

fn full_price(purchase: Purchase) -> Int {
  match purchase.measure {
    :pieces(count) => purchase.price * count
    :grams(weight) | :thousandths_of_a_pound(weight) => rounded(purchase.price * weight, 1000)
  }
}

fn saving(left: Int, off: Off) -> Int {
  match off {
    :cents(cents) => cents
    :thousandths_of_a_percent(rate) => rounded(left * rate, 100_000)
  }
}

fn money(cents: Int) -> Text {
  sign = if cents < 0 { "-" } else { "" }
  "{sign}{cents.abs() / 100}.{(cents.abs() % 100).zero_pad(2)}"
}

fn Measure.shown(self) -> Text {
  match self {
    :pieces(count) => "{count}"
    :grams(weight) => "{weight / 1000}.{(weight % 1000).zero_pad(3)} kg"
    :thousandths_of_a_pound(weight) => "{weight / 1000}.{(weight % 1000).zero_pad(3)} lb"
  }
}

// What endless paper would show above the tax summary, with one space for each gap.
data Sheet { text: Text = "", amounts: List<Int> = [] }

fn Sheet.write(edit self, before: Str, cents: Int, after: Str = "\n") {
  @text.add("{before} {money(cents)}{after}")
  @amounts.push(cents)
}

// Prints each offer, and returns what's left to pay, or none if that goes below zero. `sign` is
// -1 for returned goods.
fn Sheet.take_offers(edit self, price: Int, offers: [Offer], sign: Int) -> Int? {
  var left = price
  for offer in offers {
    off = saving(left, offer.off)
    @write(offer.name.shown(), -sign * off)
    left -= off
    if left < 0 { return none }
  }

  left
}

fn Sheet.write_purchase(edit self, purchase: Purchase, sign: Int) {
  @text.add(purchase.name.shown())
  if purchase.measure != :pieces(1) {
    if purchase.name.text.has('\n') { @text.add("\n") }
    @write(" {purchase.measure.shown()} x", purchase.price, "")
  }

  @write("", sign * full_price(purchase), " {purchase.group.code}\n")
}

// Cuts each offer down to what's left to pay, and returns what's left after them all.
fn trim_offers(edit offers: [Offer], price: Int) -> Int {
  var left = price
  for edit offer in offers {
    if offer.off is :cents(cents) { offer.off = :cents(cents % (left + 1)) }
    left -= saving(left, offer.off)
  }

  left
}

fn Basket.trimmed(self) -> Basket {
  var basket = self, unmarked = 0
  for edit purchase in basket.purchases {
    price = full_price(purchase)
    left = trim_offers(edit purchase.offers, price)
    if not purchase.is_marked { unmarked += left }
  }

  _ = trim_offers(edit basket.offers, unmarked)
  basket
}

// Most generated visits have an offer that's too large, and would only ever test the refusal.
fn affordable(visit: Visit) -> Visit {
  Visit { ..visit, bought: visit.bought.trimmed(), returned: visit.returned.trimmed() }
}

// Each spare cent goes to the group that's furthest below its exact share.
fn shares_of(discount: Int, goods: [Int]) -> List<Int> {
  whole = goods.sum()
  var shares = goods.map(part => if whole == 0 { 0 } else { discount * part / whole })
  while shares.sum() < discount {
    owed = List.filled_by(goods.size, at => discount * goods[at] - shares[at] * whole)
    shares[owed.find(owed.max() else never) else never] += 1
  }

  shares
}

data SummaryRow { title: Text, amounts: List<Int> }
data Expected { sheet: Sheet, summary: List<SummaryRow>, total: Int, has_returns: Bool }

// A rule of any length.
const rule = "---\n"
const heading = "{shop}\n12 Mill Lane\nTill 3\n06.01.27 14:05\n{rule}"

// What a basket's items cost in each group, after their own offers.
data Subtotals { marked: List<Int>, unmarked: List<Int> }

fn Subtotals.sum(self) -> Int { @marked.sum() + @unmarked.sum() }

// Prints the items with their own offers.
fn Sheet.write_goods(edit self, basket: Basket, sign: Int) -> Subtotals fails Problem {
  var marked = List.filled(Group.all.size, 0), unmarked = List.filled(Group.all.size, 0)
  for at, purchase in basket.purchases {
    @write_purchase(purchase, sign)
    left = @take_offers(full_price(purchase), purchase.offers, sign) else {
      fail if sign > 0 { Problem.item_below_zero(at) } else { Problem.returned_item_below_zero(at) }
    }

    group = Int(purchase.group)
    if purchase.is_marked { marked[group] += left } else { unmarked[group] += left }
  }

  // The basket's offers are printed later, but refused before the next basket is looked at.
  var scrap = Sheet {}
  if scrap.take_offers(unmarked.sum(), basket.offers, sign) is none {
    fail if sign > 0 { Problem.basket_below_zero } else { Problem.returned_basket_below_zero }
  }

  Subtotals { marked, unmarked }
}

// Prints a basket's offers, and returns what's left of each group's goods.
fn Sheet.spread_offers(edit self, goods: Subtotals, offers: [Offer], sign: Int) -> List<Int> {
  left = @take_offers(goods.unmarked.sum(), offers, sign) else never
  shares = shares_of(goods.unmarked.sum() - left, goods.unmarked)
  List.filled_by(shares.size, at => goods.marked[at] + goods.unmarked[at] - shares[at])
}

// Every word and amount that the receipt should show, in reading order.
fn model(visit: Visit) -> Expected fails Problem {
  var sheet = Sheet { text: heading }
  bought = sheet.write_goods(visit.bought, 1)
  has_returns = not visit.returned.purchases.is_empty()
  if has_returns { sheet.text.add("RETURNED\n") }
  returned = sheet.write_goods(visit.returned, -1)

  sheet.text.add(rule)
  is_added = visit.taxation is :added
  if is_added or visit.bought.offers.size + visit.returned.offers.size > 0 {
    sheet.write("Subtotal", bought.sum() - returned.sum())
  }

  charged = sheet.spread_offers(bought, visit.bought.offers, 1)
  credited = sheet.spread_offers(returned, visit.returned.offers, -1)
  discounted = charged.sum() - credited.sum()

  var summary = List<SummaryRow>(), all_tax = 0
  for at, group in Group.all {
    if not visit.goods().any(purchase => purchase.group == group) { continue }
    base = charged[at] - credited[at]
    tax = rounded(base * group.rate, if is_added { 100_000 } else { 100_000 + group.rate })
    net = if is_added { base } else { base - tax }
    summary.push(SummaryRow { title: group.title, amounts: [net, tax, net + tax] })
    all_tax += tax
  }

  to_pay = if is_added { discounted + all_tax } else { discounted }
  summary.push(SummaryRow { title: "All", amounts: [to_pay - all_tax, all_tax, to_pay] })
  if is_added { sheet.write("Tax", all_tax) }
  sheet.write("TOTAL", to_pay)
  for tender in visit.paid { sheet.write(tender.name.shown(), tender.cents) }
  for tender in visit.refunded { sheet.write(tender.name.shown(), -tender.cents) }
  owed =
    to_pay - visit.paid.sum(tender => tender.cents) + visit.refunded.sum(tender => tender.cents)
  if owed > 0 { sheet.write("Still due", owed) }
  if owed < 0 {
    sheet.write(if to_pay < 0 { "Refund due" } else { "Change" }, -owed)
  }

  Expected { sheet, summary, total: to_pay, has_returns }
}

fn Expected.amounts(self) -> List<Int> { @sheet.amounts + @summary.flat_map(row => row.amounts) }

// The whole receipt, if its amounts have to end by the column `edge`.
fn Expected.text(self, edge: Int) -> Text {
  titles: List<Text> = ["Rate", "Net", "Tax", "Gross"]
  grid = [titles] + @summary.map(row => [row.title] + row.amounts.map(money))
  widths = List.filled_by(4, at => grid.map(row => unicode.display_width(row[at])).max() else never)
  rows = if widths.sum() + 3 <= edge {
    grid.map(row => row.join(" ") + "\n")
  } else {
    grid[1..].map(row => "{row[0]}\nNet {row[1]}\nTax {row[2]}\nGross {row[3]}\n")
  }

  @sheet.text + rule + rows.join("") + rule + "Thank you!\nYou have 1250 points\nCome again\n"
}

fn gift_model(visit: Visit) -> Text {
  goods = visit.bought.purchases.map(purchase => {
    times = if purchase.measure is :pieces(_) { " x" } else { "" }
    "{purchase.measure.shown()}{times} {purchase.name.shown().replace("19.99", "***")}\n"
  })

  "{heading}GIFT RECEIPT\n{goods.join("")}{rule}Exchange within 30 days\nKeep this copy\nEnjoy!\n"
}

// ---- Comparing the paper with the model ----

// The paper's text, with a rule that runs right across it written as the model writes one.
fn text_of(printed: [Line], columns: Int) -> Text {
  printed
    .map(line => if line.text == "-".repeat(columns) { rule } else { line.text + "\n" })
    .join("")
}

// What's left of a text wherever its lines break.
fn ink(text: Str) -> Text { text.words().list().join("") }

fn words_by_line(text: Str) -> List<Text> {
  text.lines().map(line => line.words().list().join(" "))
}

// No line of a generated sale has to wrap on this.
const endless = 200

// The words that have two decimals. A weight or a rate that was cut on very narrow paper could look
// like one, so lines that claim no amount are only read on wider paper.
fn amounts_read(printed: [Line], columns: RollWidth) -> List<Int> {
  var amounts = List<Int>()
  for line in printed {
    if columns < 8 and line.amounts.is_empty() { continue }
    for word in line.text.words() {
      if word.cut('.').1?.size == 2 and word.replace(".", "").to_int() is some(cents) {
        amounts.push(cents)
      }
    }
  }

  amounts
}

fn all_fit(printed: [Line], columns: Columns) -> Bool {
  printed.all(
    line => unicode.display_width(line.text) * (if line.style is :wide { 2 } else { 1 }) <= columns
  )
}

// Amounts end in one column, and only the shop's name, RETURNED and the total stand out.
fn expect_aligned_and_styled(printed: [Line], expected: Expected, columns: RollWidth, edge: Int) {
  for line in printed {
    last = line.amounts.last() else continue

    // A unit price goes with the quantity, under the name.
    if last.role is :unit_price | :returned_unit_price { continue }
    text = if last.role is :item | :returned_item {
      line.text.cut_last(' ').0
    } else {
      line.text[..]
    }

    expect text.ends_with(money(last.value.units))
    expect unicode.display_width(text) == if line.style is :wide { edge / 2 } else { edge }
  }

  total_line = "TOTAL {money(expected.total)}"
  var wide = "", bold = ""
  if unicode.display_width(shop) <= columns / 2 { wide.add(shop) } else { bold.add(shop) }
  if expected.has_returns { bold.add("RETURNED") }
  if total_line.size <= edge / 2 { wide.add(total_line) } else { bold.add(total_line) }
  expect ink(text_of(printed.filter(line => line.style is :wide), columns)) == ink(wide)
  expect ink(text_of(printed.filter(line => line.style is :bold), columns)) == ink(bold)
}

// An item is stacked only if its name, quantity and amount don't fit on one line.
fn expect_one_line_if_it_fits(printed: [Line], visit: Visit, edge: Int) {
  item_lines =
    printed.filter(line => line.amounts.any(amount => amount.role is :item | :returned_item))
  for at, purchase in visit.goods() {
    if purchase.name is :blank | :mixed { continue }
    var label = copy purchase.name.text
    if purchase.measure != :pieces(1) {
      label.add("  {purchase.measure.shown()} x {money(purchase.price)}")
    }

    sign = if at < visit.bought.purchases.size { 1 } else { -1 }
    fits = unicode.display_width("{label} {money(sign * full_price(purchase))}") <= edge
    expect item_lines[at].text.starts_with(label) == fits
  }
}

fn expect_the_models_receipt(visit: Visit, columns: RollWidth) {
  sale = sale_of(visit)
  expected = model(visit) catch refusal {
    expect lines(sale, columns) fails problem and problem == refusal
    expect total(sale) fails problem and problem == refusal
    return
  }

  expect total(sale).units == expected.total
  expect words_by_line(text_of(lines(sale, endless), endless))
    == words_by_line(expected.text(endless))

  margin =
    visit.goods().map(purchase => if purchase.group is :reduced { 3 } else { 2 }).max() else 0
  needed = (expected.amounts().map(cents => money(cents).size).max() else never) + margin
  if columns < needed {
    expect lines(sale, columns) fails :too_narrow(width) and width == needed
    return
  }

  printed = lines(sale, columns)
  expect amounts_read(printed, columns) == expected.amounts()
  expect ink(text_of(printed, columns)) == ink(expected.text(columns - margin))
  expect_aligned_and_styled(printed, expected, columns, columns - margin)
  expect_one_line_if_it_fits(printed, visit, columns - margin)
  expect all_fit(printed, columns)
}

fn expect_the_models_gift_copy(visit: Visit, columns: RollWidth) {
  sale = sale_of(visit)
  expected = gift_model(visit)
  expect words_by_line(text_of(gift_lines(sale, endless), endless)) == words_by_line(expected)

  printed = gift_lines(sale, columns)
  expect ink(text_of(printed, columns)) == ink(expected)
  expect amounts_read(printed, columns) == [] and all_fit(printed, columns)
}

// The amounts of the tax summary, which end in the total.
fn summary_of(visit: Visit) -> List<Int> {
  amounts = lines(sale_of(visit), endless).flat_map(line => line.amounts)
  start = amounts.find_where(amount => amount.role is :group_net | :summary_net) else never
  amounts[start..].map(amount => amount.value.units)
}

// ---- Sales that are long, or have odd names ----

// Generated lists are short, so this one has many of everything.
fn long_visit(taxation: Taxation, payments: Size) -> Visit {
  offers = List.filled_by(3, at => Offer { name: Name.all[at + 1], off: :cents(70 * at) })
  purchases = List.filled_by(120, at => Purchase {
    name: Name.all[at % Name.all.size],
    measure: [Measure.pieces(1 + at % 4), :grams(37 * at), :thousandths_of_a_pound(91 * at)][at
      % 3],
    price: 99 + 3 * at,
    group: Group.all[at % Group.all.size],
    offers: offers[..at % 4],
  })

  paid =
    List.filled_by(payments, at => Tender { name: Name.all[at % Name.all.size], cents: 15_000 })
  bought = Basket { purchases, offers }
  returned = Basket { purchases: purchases[70..], offers: offers[1..] }
  affordable(Visit { bought, returned, taxation, paid, refunded: paid[..payments / 2] })
}

table Ending      | text: Str {
  line_feed       | "\n"
  carriage_return | "\r"
  space           | " "
  tab             | "\t"
  wide_space      | "\u{3000}"
}

fn end_names(edit items: [Item], edit basket_discounts: [Discount], ending: Str) {
  for edit discount in basket_discounts { discount.name.add(ending) }
  for edit item in items {
    item.name.add(ending)
    for edit discount in item.discounts { discount.name.add(ending) }
  }
}

// ---- Tests ----

test "a sale is printed or refused as the model says" (visit: Visit, columns: RollWidth) {
  expect_the_models_receipt(visit, columns)
  expect_the_models_receipt(Visit { ..visit, bought: visit.bought.trimmed() }, columns)
  expect_the_models_receipt(affordable(visit), columns)
}

test "a sale without returns is printed or refused as the model says" (
  visit: Visit,
  columns: RollWidth,
) {
  expect_the_models_receipt(visit.without_returns(), columns)
  expect_the_models_receipt(affordable(visit.without_returns()), columns)
}

test "a sale with no marked item is printed or refused as the model says" (
  visit: Visit,
  columns: RollWidth,
) {
  plain = Visit { ..visit, bought: visit.bought.unmarked(), returned: visit.returned.unmarked() }
  expect_the_models_receipt(plain, columns)
  expect_the_models_receipt(affordable(plain), columns)
}

test "returning all of a sale gives back what was charged" (visit: Visit, columns: RollWidth) {
  sold = affordable(visit.without_returns())
  undone = Visit { ..visit, bought: Basket {}, returned: sold.bought }
  expect summary_of(undone) == summary_of(sold).map(cents => -cents)
  expect_the_models_receipt(undone, columns)
}

test "a long sale is printed as the model says" {
  visit = long_visit(each(Taxation.all), each(2, 3, 20))
  expect_the_models_receipt(visit.without_returns(), each(12, 42))
}

test "a long exchange is printed as the model says, whichever side is worth more" {
  var visit = long_visit(each(Taxation.all), 4)
  if each(false, true) { swap(edit visit.bought, edit visit.returned) }
  expect_the_models_receipt(visit, each(12, 42))
}

test "a long exchange with marked items is printed as the model says" {
  var visit = long_visit(each(Taxation.all), 4)
  for at, edit purchase in visit.bought.purchases { purchase.is_marked = at % 7 < 2 }
  for at, edit purchase in visit.returned.purchases { purchase.is_marked = at % 7 > 3 }
  expect_the_models_receipt(affordable(visit), 42)
}

test "a gift copy lists every item, and shows no amount" (visit: Visit, columns: RollWidth) {
  expect_the_models_gift_copy(visit, columns)
}

test "the gift copy of a long sale lists every item" {
  expect_the_models_gift_copy(long_visit(:included, 1), each(4, 42))
}

// Generated sales have the largest numbers and the oddest text that the types allow.
test "any sale is printed or refused, and never stops the call" (sale: Sale, columns: RollWidth) {
  expect all_fit(gift_lines(sale, columns), columns)
  tax_groups = sale.tax_groups.first_items(1).map(group => TaxGroup { ..group, code: 'A' })
  items = sale.items.map(item => Item { ..item, tax_code: 'A' })
  returned_items = sale.returned_items.map(item => Item { ..item, tax_code: 'A' })
  both = Sale { ..sale, items, returned_items, tax_groups }
  purchase = Sale { ..both, returned_items: [], returned_basket_discounts: [], refunds: [] }
  refund = Sale { ..both, items: [], basket_discounts: [], payments: [] }
  for tried in [both, purchase, refund] {
    printed = lines(tried, columns) catch _ { continue }
    expect all_fit(printed, columns)
  }
}

test "a sale is printed on paper of any width that a caller may pass" (columns: Columns) {
  visit = long_visit(:included, 1)
  few = Basket { purchases: visit.bought.purchases[..3] }
  sale = sale_of(Visit { ..visit, bought: few, returned: each(Basket {}, few) })
  expect all_fit(gift_lines(sale, columns), columns)
  printed = lines(sale, columns) catch :too_narrow(_) { return }
  expect all_fit(printed, columns)
}

test "line feeds, carriage returns and spaces at the end of any name change nothing" (
  visit: Visit,
  endings: List<Ending>,
  columns: RollWidth,
) {
  (sale, ending) = (sale_of(affordable(visit)), endings.map(each => each.text).join(""))
  var ended = copy sale
  end_names(edit ended.items, edit ended.basket_discounts, ending)
  end_names(edit ended.returned_items, edit ended.returned_basket_discounts, ending)
  for edit payment in ended.payments { payment.name.add(ending) }
  for edit refund in ended.refunds { refund.name.add(ending) }

  expect gift_lines(ended, columns) == gift_lines(sale, columns)
  printed = lines(sale, columns) catch refusal {
    expect lines(ended, columns) fails problem and problem == refusal
    return
  }

  expect lines(ended, columns) == printed
}

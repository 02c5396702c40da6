// Compares what's on the paper with a slow, plain model, which counts in cents and calls nothing of
// the library's.
import unicode
import ../receipt { gift_lines, lines, total }
import ../src/page { Line }
import ../src/sale {
  Discount, Item, Money, Payment, Problem, Quantity, Reduction, Sale, TaxGroup, Taxation,
  Thousandths,
}

type Cents = Int where 0 <= it <= 20_000
type Paper = Int where 4 <= it <= 50

table Name | text: Str {
  blank    | ""
  short    | "Tea"
  long     | "Stainless steel vacuum flask with two cups"
  unbroken | "Donaudampfschifffahrtsgesellschaft"
  wide     | "宇治抹茶入り玄米茶ティーバッグ"
  mixed    | "Cafe\u{301} 緑茶\u{1b}p\n👍"
  numbered | "7UP 6-pack, 1.5 l"
  priced   | "T-shirt 19.99M"
}

table Group | code: Char | rate: Int {
  exempt    | 'A'        | 0
  reduced   | '軽'       | 8000
  odd       | 'C'        | 8875
  standard  | 'D'        | 20_000
  slight    | '1'        | 50
}

type Few = Int where 1 <= it <= 30
type Milli = Int where 0 <= it <= 100_000
type Measure = pieces(Few) | grams(Cents) | thousandths_of_a_pound(Cents)
type Off = cents(Cents) | thousandths_of_a_percent(Milli)
data Offer { name: Name, off: Off }
type Offers = List<Offer> where it.size <= 3
data Purchase { name: Name, measure: Measure, price: Cents, group: Group, offers: Offers }
data Tender { name: Name, cents: Cents }
data Visit { purchases: List<Purchase>, offers: Offers, taxation: Taxation, paid: List<Tender> }

fn discounts(offers: [Offer]) -> List<Discount> {
  offers.map(offer => {
    off: Reduction = match offer.off {
      :cents(cents) => :amount(Money.units(cents))
      :thousandths_of_a_percent(rate) => :percent(Thousandths.units(rate))
    }

    Discount { name: offer.name.text, off }
  })
}

fn item_of(purchase: Purchase) -> Item {
  quantity: Quantity = match purchase.measure {
    :pieces(count) => :count(count)
    :grams(grams) => :kilograms(Thousandths.units(grams))
    :thousandths_of_a_pound(weight) => :pounds(Thousandths.units(weight))
  }

  Item {
    name: purchase.name.text,
    quantity,
    unit_price: Money.units(purchase.price),
    tax_code: purchase.group.code,
    discounts: discounts(purchase.offers),
  }
}

fn sale_of(visit: Visit) -> Sale {
  Sale {
    shop: "茶屋 Tea House",
    items: visit.purchases.map(item_of),
    basket_discounts: discounts(visit.offers),
    tax_groups: Group.all.map(group => TaxGroup {
      code: group.code,
      rate: Thousandths.units(group.rate),
    }),
    taxation: visit.taxation,
    payments: visit.paid.map(paid => Payment {
      name: paid.name.text,
      amount: Money.units(paid.cents),
    }),
  }
}

fn rounded(numerator: Int, denominator: Int) -> Int {
  (2 * numerator + denominator) / (2 * denominator)
}

fn full_price(purchase: Purchase) -> Int {
  match purchase.measure {
    :pieces(count) => purchase.price * count
    :grams(weight) | :thousandths_of_a_pound(weight) => rounded(purchase.price * weight, 1000)
  }
}

fn saving(left: Int, off: Off) -> Int {
  match off {
    :cents(cents) => cents
    :thousandths_of_a_percent(rate) => rounded(left * rate, 100_000)
  }
}

// Prints each offer, and returns what's left to pay, or none if that goes below zero.
fn take_offers(edit printed: List<Int>, price: Int, offers: [Offer]) -> Int? {
  var left = price
  for offer in offers {
    off = saving(left, offer.off)
    printed.push(-off)
    left -= off
    if left < 0 { return none }
  }

  left
}

// Cuts each offer down to what's left to pay, and returns what's left after them all.
fn trim_offers(edit offers: [Offer], price: Int) -> Int {
  var left = price
  for edit offer in offers {
    if offer.off is :cents(cents) { offer.off = :cents(cents % (left + 1)) }
    left -= saving(left, offer.off)
  }

  left
}

// Most generated visits have an offer that's too large, and would only ever test the refusal.
fn affordable(take visit: Visit) -> Visit {
  var subtotal = 0
  for edit purchase in visit.purchases {
    price = full_price(purchase)
    subtotal += trim_offers(edit purchase.offers, price)
  }

  _ = trim_offers(edit visit.offers, subtotal)
  visit
}

// Each spare cent goes to the group that's furthest below its exact share.
fn shares_of(discount: Int, goods: [Int]) -> List<Int> {
  whole = goods.sum()
  var shares = goods.map(part => if whole == 0 { 0 } else { discount * part / whole })
  while shares.sum() < discount {
    owed = List.filled_by(goods.size, at => discount * goods[at] - shares[at] * whole)
    shares[owed.find(owed.max() else never) else never] += 1
  }

  shares
}

data Expected { printed: List<Int>, total: Int }

// Every amount that the receipt should show, in reading order.
fn model(visit: Visit) -> Expected fails Problem {
  var printed = List<Int>(), goods = List.filled(Group.all.size, 0)
  for at, purchase in visit.purchases {
    if purchase.measure != :pieces(1) { printed.push(purchase.price) }
    price = full_price(purchase)
    printed.push(price)
    left = take_offers(edit printed, price, purchase.offers) else fail :item_below_zero(at)
    goods[Int(purchase.group)] += left
  }

  is_added = visit.taxation is :added
  if is_added or not visit.offers.is_empty() { printed.push(goods.sum()) }
  discounted = take_offers(edit printed, goods.sum(), visit.offers) else fail :basket_below_zero
  shares = shares_of(goods.sum() - discounted, goods)

  var summary = List<Int>(), all_tax = 0
  for at, group in Group.all {
    if not visit.purchases.any(purchase => purchase.group == group) { continue }
    base = goods[at] - shares[at]
    tax = rounded(base * group.rate, if is_added { 100_000 } else { 100_000 + group.rate })
    summary.extend(if is_added { [base, tax, base + tax] } else { [base - tax, tax, base] })
    all_tax += tax
  }

  to_pay = if is_added { discounted + all_tax } else { discounted }
  if is_added { printed.push(all_tax) }
  printed.push(to_pay)
  for tender in visit.paid { printed.push(tender.cents) }
  paid = visit.paid.sum(tender => tender.cents)
  if paid != to_pay { printed.push((paid - to_pay).abs()) }
  Expected { printed: printed + summary + [to_pay - all_tax, all_tax, to_pay], total: to_pay }
}

// The words that have two decimals. A weight or a rate that was cut on very narrow paper could look
// like one, so lines that claim no amount are only read on wider paper.
fn amounts_read(printed: [Line], columns: Paper) -> List<Int> {
  var amounts = List<Int>()
  for line in printed {
    if columns < 8 and line.amounts.is_empty() { continue }
    for word in line.text.words() {
      if word.cut('.').1?.size == 2 and word.replace(".", "").to_int() is some(cents) {
        amounts.push(cents)
      }
    }
  }

  amounts
}

fn all_fit(printed: [Line], columns: Paper) -> Bool {
  printed.all(
    line => unicode.display_width(line.text) * (if line.style is :wide { 2 } else { 1 }) <= columns
  )
}

fn expect_the_models_receipt(visit: Visit, columns: Paper) {
  sale = sale_of(visit)
  expected = model(visit) catch refusal {
    expect lines(sale, columns) fails problem and problem == refusal
    expect total(sale) fails problem and problem == refusal
    return
  }

  expect total(sale).units == expected.total

  digits = expected.printed.map(cents => max("{cents.abs()}".size, 3) + Int(cents < 0))
  margins = visit.purchases.map(purchase => if purchase.group is :reduced { 3 } else { 2 })
  needed = (digits.max() else never) + 1 + (margins.max() else 0)
  if columns < needed {
    expect lines(sale, columns) fails :too_narrow(width) and width == needed
    return
  }

  printed = lines(sale, columns)
  expect amounts_read(printed, columns) == expected.printed
  expect all_fit(printed, columns)
}

test "a sale is printed or refused as the model says" (visit: Visit, columns: Paper) {
  expect_the_models_receipt(visit, columns)
  expect_the_models_receipt(affordable(visit), columns)
}

test "a gift copy shows no amount" (visit: Visit, columns: Paper) {
  printed = gift_lines(sale_of(visit), columns)
  expect amounts_read(printed, columns) == [] and all_fit(printed, columns)
}

// Generated sales have the largest numbers and the oddest text that the types allow.
test "any sale is printed or refused, and never stops the call" (sale: Sale, columns: Paper) {
  expect all_fit(gift_lines(sale, columns), columns)
  tax_groups = sale.tax_groups.first_items(1).map(group => TaxGroup { ..group, code: 'A' })
  items = sale.items.map(item => Item { ..item, tax_code: 'A' })
  printed = lines(Sale { ..sale, items, tax_groups }, columns) catch _ { return }
  expect all_fit(printed, columns)
}

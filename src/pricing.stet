// Works out what an item costs, and what its discounts take off.
import ./sale { Discount, Item, Percent, Price, Problem, Reduction }

// The Thousandths in one kilogram or pound, and in 100%.
const whole_weight = 1000
pub const whole_percent = 100_000

// True if `cents` is the nearest whole number to the fraction, with a half rounded away from zero.
pub spec fn is_nearest(cents: Int, numerator: Int, denominator: Int) -> Bool {
  error = 2 * (cents * denominator - numerator)
  if numerator < 0 {
    -denominator <= error < denominator
  } else {
    -denominator < error <= denominator
  }
}

pub spec fn is_full_price(price: Price, item: Item) -> Bool {
  match item.quantity {
    :count(count) => price.units == item.unit_price.units * count
    :kilograms(weight) | :pounds(weight) => {
      is_nearest(price.units, item.unit_price.units * weight.units, 1000)
    }
  }
}

// The whole number that `is_nearest` accepts, for a fraction that isn't negative.
pub spec fn nearest(numerator: Int, denominator: Int) -> Int {
  if denominator > 0 { (2 * numerator + denominator).floor_div(2 * denominator) } else { 0 }
}

// An item's price in cents before any discount, however large that is.
pub spec fn before_discounts(item: Item) -> Int {
  match item.quantity {
    :count(count) => item.unit_price.units * count
    :kilograms(weight) | :pounds(weight) => nearest(item.unit_price.units * weight.units, 1000)
  }
}

// The item's price before any discount.
pub fn full_price(item: Item) -> Price fails Problem {
  claim if succeeds {
    is_full_price(result, item) and result.units == before_discounts(item)
  }

  claim if before_discounts(item) > Int.max_value() { fails :too_large } else { succeeds }

  price = match item.quantity {
    :count(count) => item.unit_price.mul_div(count, 1, :half_up)
    :kilograms(weight) | :pounds(weight) => {
      item.unit_price.mul_div(weight.units, whole_weight, :half_up)
    }
  }

  price else fail :too_large
}

pub fn percent_of(price: Price, percent: Percent) -> Price {
  claim is_nearest(result.units, price.units * percent.units, 100_000) and result <= price

  price.mul_div(percent.units, whole_percent, :half_up) else never
}

// A discount, and what it came to.
pub data Saving { name: Text, amount: Price }

// A price before and after its discounts.
pub type Reduced {
  pub readonly before: Price,
  pub readonly savings: List<Saving>,
  pub readonly after: Price,
}
  claim @after.units == @before.units - @savings.sum(saving => saving.amount.units)
  claim @after <= @before

pub fn Reduced.saved(self) -> Price { @before - @after }

spec fn cents_off(left: Int, reduction: Reduction) -> Int {
  match reduction {
    :amount(amount) => amount.units
    :percent(percent) => nearest(left * percent.units, 100_000)
  }
}

// What's left of `cents` after the discounts. Once that's below zero, no later one brings it back.
pub spec fn left_after(cents: Int, discounts: [Discount]) -> Int {
  last = discounts.last() else return cents
  left = left_after(cents, discounts[..discounts.size - 1])
  if left < 0 { left } else { left - cents_off(left, last.off) }
}

// True if there's a saving for each discount, with its name and what it takes off `cents`.
spec fn are_savings_of(savings: [Saving], cents: Int, discounts: [Discount]) -> Bool {
  savings.size == discounts.size and every at, saving in savings {
    saving.name == discounts[at].name
      and saving.amount.units == cents_off(left_after(cents, discounts[..at]), discounts[at].off)
  }
}

pub spec fn Reduced.comes_from(self, cents: Int, discounts: [Discount]) -> Bool {
  @before.units == cents
    and are_savings_of(@savings, cents, discounts)
    and @after.units == left_after(cents, discounts)
}

// Applies the discounts in order. Returns none if they come to more than the price.
pub fn reduce(price: Price, discounts: [Discount]) -> Reduced? {
  claim (result is none) == (left_after(price.units, discounts) < 0)
  claim if result is some(reduced) { reduced.comes_from(price.units, discounts) }

  var savings = List<Saving>(), left = price
  for at, discount in discounts {
    invariant left.units == left_after(price.units, discounts[..at])

    amount = amount_off(left, discount.off)
    if amount > left { return none }
    left -= amount
    savings.push(Saving { name: discount.name, amount })
  }

  Reduced { before: price, savings, after: left }
}

fn amount_off(price: Price, reduction: Reduction) -> Price {
  claim result.units == cents_off(price.units, reduction)

  match reduction {
    :amount(amount) => amount
    :percent(percent) => percent_of(price, percent)
  }
}

pub fn add_up(prices: [Price]) -> Price fails Problem {
  claim if prices.sum(price => price.units) > Int.max_value() { fails :too_large } else { succeeds }
  claim if succeeds { result.units == prices.sum(price => price.units) }

  var total: Price = 0
  for price in prices { total = total.checked_add(price) else fail :too_large }
  total
}

// Works out what an item costs, and what its discounts take off.
import ./sale { Discount, Item, Percent, Price, Problem, Reduction }

// The Thousandths in one kilogram or pound, and in 100%.
const whole_weight = 1000
pub const whole_percent = 100_000

// True if `cents` is the nearest whole number to the fraction, with a half rounded up.
pub spec fn is_nearest(cents: Int, numerator: Int, denominator: Int) -> Bool {
  -denominator < 2 * (cents * denominator - numerator) <= denominator
}

pub spec fn is_full_price(price: Price, item: Item) -> Bool {
  match item.quantity {
    :count(count) => price.units == item.unit_price.units * count
    :kilograms(weight) | :pounds(weight) => {
      is_nearest(price.units, item.unit_price.units * weight.units, 1000)
    }
  }
}

// The item's price before any discount.
pub fn full_price(item: Item) -> Price fails Problem {
  claim if succeeds { is_full_price(result, item) }

  price = match item.quantity {
    :count(count) => item.unit_price.mul_div(count, 1, :half_up)
    :kilograms(weight) | :pounds(weight) => {
      item.unit_price.mul_div(weight.units, whole_weight, :half_up)
    }
  }

  price else fail :too_large
}

pub fn percent_of(price: Price, percent: Percent) -> Price {
  claim is_nearest(result.units, price.units * percent.units, 100_000) and result <= price

  price.mul_div(percent.units, whole_percent, :half_up) else never
}

// A discount, and what it came to.
pub data Saving { name: Text, amount: Price }

// A price before and after its discounts.
pub type Reduced {
  pub readonly before: Price,
  pub readonly savings: List<Saving>,
  pub readonly after: Price,
}
  claim @after.units == @before.units - @savings.sum(saving => saving.amount.units)
  claim @after <= @before

// Applies the discounts in order. Returns none if they come to more than the price.
pub fn reduce(price: Price, discounts: [Discount]) -> Reduced? {
  claim if result is some(reduced) {
    reduced.before == price and reduced.savings.size == discounts.size
  }

  var savings = List<Saving>(), left = price
  for discount in discounts {
    amount = amount_off(left, discount.off)
    if amount > left { return none }
    left -= amount
    savings.push(Saving { name: discount.name, amount })
  }

  Reduced { before: price, savings, after: left }
}

fn amount_off(price: Price, reduction: Reduction) -> Price {
  match reduction {
    :amount(amount) => amount
    :percent(percent) => percent_of(price, percent)
  }
}

pub fn add_up(prices: [Price]) -> Price fails Problem {
  claim fails == (prices.sum(price => price.units) > Int.max_value())
  claim if succeeds { result.units == prices.sum(price => price.units) }

  var total: Price = 0
  for price in prices { total = total.checked_add(price) else fail :too_large }
  total
}

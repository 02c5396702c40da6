// What the checkout passes in, and why it may be refused.

// C counts this in cents.
pub type Money = Decimal(2)
pub type Price = Money where it >= 0

// C counts this in thousandths, so 8.875% is 8875, and 0.752 kg is 752.
pub type Thousandths = Decimal(3)
pub type Percent = Thousandths where 0 <= it <= 100
pub type Weight = Thousandths where it >= 0
pub type Count = Int where it >= 1

pub type Quantity = count(Count) | kilograms(Weight) | pounds(Weight)

// A percentage is taken of what's left after the discounts before it.
pub type Reduction = amount(Price) | percent(Percent)

pub data Discount { name: Text, off: Reduction }

pub data Item {
  name: Text,
  quantity: Quantity = :count(1),
  // The price of one piece, kilogram or pound.
  unit_price: Price,
  // The code of one of the sale's tax groups.
  tax_code: Char,
  discounts: List<Discount> = [],
}

// Positions count from 0.
pub type Problem =
  // An amount doesn't fit in 64 bits.
  | too_large
  // The discounts of the item at this position come to more than its price.
  | item_below_zero(Size)

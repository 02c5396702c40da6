// What the checkout passes in, and why it may be refused.

// C counts this in cents.
pub type Money = Decimal(2)
pub type Price = Money where it >= 0

// C counts this in thousandths, so 8.875% is 8875, and 0.752 kg is 752.
pub type Thousandths = Decimal(3)
pub type Percent = Thousandths where 0 <= it <= 100
pub type Weight = Thousandths where it >= 0
pub type Count = Int where it >= 1

pub type Quantity = count(Count) | kilograms(Weight) | pounds(Weight)

pub spec fn quantity_text(quantity: Quantity) -> [u8] {
  match quantity {
    :count(count) => signed_decimal(count)
    :kilograms(weight) => fixed_point_text(weight.units, 3) + " kg"
    :pounds(weight) => fixed_point_text(weight.units, 3) + " lb"
  }
}

// The quantity as it's printed, such as 2 or 0.752 kg.
pub fn Quantity.label(self) -> Text {
  claim result == quantity_text(self)

  match self {
    :count(count) => "{count}"
    :kilograms(weight) => "{weight} kg"
    :pounds(weight) => "{weight} lb"
  }
}

// A percentage is taken of what's left after the discounts before it.
pub type Reduction = amount(Price) | percent(Percent)

pub data Discount { name: Text, off: Reduction }

pub data Item {
  name: Text,
  quantity: Quantity = :count(1),
  // The price of one piece, kilogram or pound.
  unit_price: Price,
  // The code of one of the sale's tax groups.
  tax_code: Char,
  discounts: List<Discount> = [],
  // Marks the item as left out of basket discounts, as a gift card or a deposit is. Its own
  // discounts still apply.
  skips_basket_discounts: Bool = false,
}

// `code` is the character that's printed beside the group's items, such as A or 軽.
pub data TaxGroup { code: Char, rate: Percent }

// The group as the tax summary names it, such as A 8.875%.
pub fn TaxGroup.label(self) -> Text { "{@code} {@rate.text().without_trailing_zeros()}%" }

// Whether prices already include tax, or it's added to them.
pub type Taxation = included | added

pub data Payment { name: Text, amount: Price }

pub data Sale {
  // The shop's name, which is printed large.
  shop: Text = "",
  // Lines under the name, such as the address, the date and the receipt's number.
  header: List<Text> = [],
  items: List<Item>,
  // These apply to the bought items that don't skip them, in order, after the items' own discounts.
  basket_discounts: List<Discount> = [],
  tax_groups: List<TaxGroup>,
  taxation: Taxation = :included,
  payments: List<Payment> = [],
  footer: List<Text> = [],
  // A gift copy ends with these lines, in place of `footer`.
  gift_footer: List<Text> = [],
  // Goods that are brought back, with the prices, discounts and marks that they had when sold.
  returned_items: List<Item> = [],
  // The basket discounts that the returned goods had when sold. They apply to those goods alone.
  returned_basket_discounts: List<Discount> = [],
  // The money that's paid out to the customer.
  refunds: List<Payment> = [],
}

// Positions count from 0.
pub type Problem =
  // The paper can't hold one of the amounts whole. It would need this many columns.
  | too_narrow(Int)
  // An amount doesn't fit in 64 bits.
  | too_large
  // The discounts of the item at this position come to more than its price.
  | item_below_zero(Size)
  // The basket's discounts come to more than the items that don't skip them.
  | basket_below_zero
  // No tax group has the code of the item at this position.
  | unknown_tax_code(Size)
  // The tax group at this position has a code that's invisible, or that an earlier one has.
  | bad_tax_code(Size)
  // The discounts of the returned item at this position come to more than its price.
  | returned_item_below_zero(Size)
  // The returns' basket discounts come to more than the returned items that don't skip them.
  | returned_basket_below_zero
  // No tax group has the code of the returned item at this position.
  | returned_unknown_tax_code(Size)

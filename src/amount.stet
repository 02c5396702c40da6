// The amounts that a receipt prints.
import ./sale { Money, Price }

// What an amount stands for. The tax summary has three for each group, and three for the groups
// together. C sees these as numbers, so a new one goes last.
pub type Role =
  | unit_price
  | item
  | item_discount
  | subtotal
  | basket_discount
  | added_tax
  | total
  | payment
  | change
  | due
  | group_net
  | group_tax
  | group_gross
  | summary_net
  | summary_tax
  | summary_gross
  | refund
  | refund_due
  | returned_unit_price
  | returned_item
  | returned_item_discount
  | returned_basket_discount

// The value has the sign that it's printed with, so a refund's or a returned item's is
// negative, and a discount on returned goods is positive.
pub data Amount { role: Role, value: Money }

// The checkout passes in no negative figure, so each is given its sign as it's printed.
pub type Sign = plus | minus

pub fn Sign.on(self, price: Price) -> Money {
  claim result.units == if self is :minus { -price.units } else { price.units }

  if self is :minus { -price } else { price }
}

// Which way goods go, and the roles of an item's amounts.
pub table Trade | unit_price_role: Role | item_role: Role | discount_role: Role {
  bought        | :unit_price           | :item           | :item_discount
  returned      | :returned_unit_price  | :returned_item  | :returned_item_discount
}

// How an amount is written, as in -1234.50.
pub spec fn written(amount: Amount) -> [u8] { fixed_point_text(amount.value.units, 2) }

// True if all of the amount is in `text`, with a space or the end of the text on each side.
pub spec fn shows(text: [u8], amount: Amount) -> Bool { text.parts(' ').has(written(amount)) }

// What the amounts that have this role add up to, in cents.
pub spec fn sum_of(amounts: [Amount], role: Role) -> Int {
  amounts.sum(amount => if amount.role == role { amount.value.units } else { 0 })
}

// The amounts that a receipt prints.
import ./sale { Money }

// What an amount stands for. The last six are the tax summary's: three for each group, and three
// for the groups together.
pub type Role =
  | unit_price
  | item
  | item_discount
  | subtotal
  | basket_discount
  | added_tax
  | total
  | payment
  | change
  | due
  | group_net
  | group_tax
  | group_gross
  | summary_net
  | summary_tax
  | summary_gross

// A discount's value is negative, as it's printed.
pub data Amount { role: Role, value: Money }

// How an amount is written, as in -1234.50.
pub spec fn written(amount: Amount) -> [u8] { fixed_point_text(amount.value.units, 2) }

// True if all of the amount is in `text`, with a space or the end of the text on each side.
pub spec fn shows(text: [u8], amount: Amount) -> Bool { text.parts(' ').has(written(amount)) }

// What the amounts that have this role add up to, in cents.
pub spec fn sum_of(amounts: [Amount], role: Role) -> Int {
  amounts.sum(amount => if amount.role == role { amount.value.units } else { 0 })
}

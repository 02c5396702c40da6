// Which amounts a receipt has to print, in reading order. Only claims use this.
import ./amount { Amount, Role, Sign, Trade }
import ./bill { Bill }
import ./pricing { Saving }
import ./sale { Money, Payment, Sale }
import ./side { Charge, GroupTotal }

pub spec fn figures(sale: Sale, bill: Bill) -> [Amount] {
  goods_figures(bill.bought.charges, :bought)
    + goods_figures(bill.returned.charges, :returned)
    + total_figures(bill)
    + payment_figures(sale, bill.total.gross)
    + summary_figures(bill)
}

pub spec fn goods_figures(charges: [Charge], trade: Trade) -> [Amount] {
  charges.flat_map(charge => charge_figures(charge, trade))
}

pub spec fn charge_figures(charge: Charge, trade: Trade) -> [Amount] {
  has_detail = charge.item.quantity != :count(1)
  match trade {
    :bought => {
      only_if(has_detail, :unit_price, charge.item.unit_price)
        + [Amount { role: :item, value: charge.price.before }]
        + saving_figures(charge.price.savings, :item_discount, :plus)
    }
    :returned => {
      only_if(has_detail, :returned_unit_price, charge.item.unit_price)
        + [Amount { role: :returned_item, value: -charge.price.before }]
        + saving_figures(charge.price.savings, :returned_item_discount, :minus)
    }
  }
}

// `sign` is that of the goods.
pub spec fn saving_figures(savings: [Saving], role: Role, sign: Sign) -> [Amount] {
  savings.map(saving => Amount { role, value: -sign.on(saving.amount) })
}

pub spec fn has_subtotal(bill: Bill) -> Bool {
  bill.bought.discountable.savings.size + bill.returned.discountable.savings.size > 0
    or bill.taxation is :added
}

pub spec fn total_figures(bill: Bill) -> [Amount] {
  only_if(has_subtotal(bill), :subtotal, bill.subtotal())
    + saving_figures(bill.bought.discountable.savings, :basket_discount, :plus)
    + saving_figures(bill.returned.discountable.savings, :returned_basket_discount, :minus)
    + only_if(bill.taxation is :added, :added_tax, bill.total.tax)
    + [Amount { role: :total, value: bill.total.gross }]
}

pub spec fn amount_paid(payments: [Payment]) -> Int {
  payments.sum(payment => payment.amount.units)
}

// What the customer still owes, in cents. It's negative if the shop owes the customer.
pub spec fn balance_of(sale: Sale, total: Money) -> Int {
  total.units - amount_paid(sale.payments) + amount_paid(sale.refunds)
}

// True if the payments, the refunds and what's left to settle each fit in 64 bits.
pub spec fn can_settle(sale: Sale, total: Money) -> Bool {
  amount_paid(sale.payments) <= Int.max_value()
    and amount_paid(sale.refunds) <= Int.max_value()
    and balance_of(sale, total).abs() <= Int.max_value()
}

pub spec fn tender_figures(payments: [Payment], role: Role, sign: Sign) -> [Amount] {
  payments.map(payment => Amount { role, value: sign.on(payment.amount) })
}

pub spec fn payment_figures(sale: Sale, total: Money) -> [Amount] {
  balance = balance_of(sale, total)
  tender_figures(sale.payments, :payment, :plus)
    + tender_figures(sale.refunds, :refund, :minus)
    + if_positive(:due, balance)
    + if_positive(if total < 0 { :refund_due } else { :change }, -balance)
}

pub spec fn group_figures(groups: [GroupTotal]) -> [Amount] {
  groups.flat_map(each => [
    Amount { role: :group_net, value: each.taxed.net },
    Amount { role: :group_tax, value: each.taxed.tax },
    Amount { role: :group_gross, value: each.taxed.gross },
  ])
}

pub spec fn summary_figures(bill: Bill) -> [Amount] {
  group_figures(bill.groups) + [
    Amount { role: :summary_net, value: bill.total.net },
    Amount { role: :summary_tax, value: bill.total.tax },
    Amount { role: :summary_gross, value: bill.total.gross },
  ]
}

spec fn only_if(is_printed: Bool, role: Role, value: Money) -> [Amount] {
  if is_printed { [Amount { role, value }] } else { [] }
}

spec fn if_positive(role: Role, cents: Int) -> [Amount] {
  if 0 < cents <= Int.max_value() { [Amount { role, value: Money.units(cents) }] } else { [] }
}

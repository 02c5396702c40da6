// Which amounts a receipt has to print, in reading order. Only claims use this.
import ./amount { Amount, Role }
import ./bill { Bill }
import ./pricing { Saving }
import ./sale { Money, Payment, Sale }
import ./side { Charge, GroupTotal }

pub spec fn figures(sale: Sale, bill: Bill) -> [Amount] {
  bill.bought.charges.flat_map(charge => charge_figures(charge))
    + total_figures(bill)
    + payment_figures(sale.payments, bill.total.gross)
    + summary_figures(bill)
}

pub spec fn charge_figures(charge: Charge) -> [Amount] {
  only_if(charge.item.quantity != :count(1), :unit_price, charge.item.unit_price)
    + [Amount { role: :item, value: charge.price.before }]
    + saving_figures(charge.price.savings, :item_discount)
}

pub spec fn saving_figures(savings: [Saving], role: Role) -> [Amount] {
  savings.map(saving => Amount { role, value: -saving.amount })
}

pub spec fn total_figures(bill: Bill) -> [Amount] {
  is_added = bill.taxation is :added
  only_if(is_added or bill.bought.basket.savings.size > 0, :subtotal, bill.bought.basket.before)
    + saving_figures(bill.bought.basket.savings, :basket_discount)
    + only_if(is_added, :added_tax, bill.total.tax)
    + [Amount { role: :total, value: bill.total.gross }]
}

pub spec fn amount_paid(payments: [Payment]) -> Int {
  payments.sum(payment => payment.amount.units)
}

pub spec fn payment_figures(payments: [Payment], total: Money) -> [Amount] {
  payments.map(payment => Amount { role: :payment, value: payment.amount })
    + if_positive(:change, amount_paid(payments) - total.units)
    + if_positive(:due, total.units - amount_paid(payments))
}

pub spec fn group_figures(groups: [GroupTotal]) -> [Amount] {
  groups.flat_map(each => [
    Amount { role: :group_net, value: each.taxed.net },
    Amount { role: :group_tax, value: each.taxed.tax },
    Amount { role: :group_gross, value: each.taxed.gross },
  ])
}

pub spec fn summary_figures(bill: Bill) -> [Amount] {
  group_figures(bill.groups) + [
    Amount { role: :summary_net, value: bill.total.net },
    Amount { role: :summary_tax, value: bill.total.tax },
    Amount { role: :summary_gross, value: bill.total.gross },
  ]
}

spec fn only_if(is_printed: Bool, role: Role, value: Money) -> [Amount] {
  if is_printed { [Amount { role, value }] } else { [] }
}

spec fn if_positive(role: Role, cents: Int) -> [Amount] {
  if 0 < cents <= Int.max_value() { [Amount { role, value: Money.units(cents) }] } else { [] }
}

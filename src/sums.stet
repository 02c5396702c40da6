// Shows that the amounts which a receipt has to print add up. Only claims use this.
import ./amount { Amount, Role, Sign, Trade, sum_of }
import ./bill { Bill }
import ./figures {
  can_settle, figures, goods_figures, group_figures, payment_figures, saving_figures,
  summary_figures, total_figures,
}
import ./pricing { Saving }
import ./sale { Money, Sale }
import ./side { Charge, GroupTotal }

// The sums that a customer could check with a pencil.
pub spec fn adds_up(printed: [Amount]) -> Bool {
  bought = sum_of(printed, :item) + sum_of(printed, :item_discount)
  goods = bought + sum_of(printed, :returned_item) + sum_of(printed, :returned_item_discount)
  discounts = sum_of(printed, :basket_discount) + sum_of(printed, :returned_basket_discount)
  total = sum_of(printed, :total)
  subtotal = sum_of(printed, :subtotal)
  received = sum_of(printed, :payment) + sum_of(printed, :refund)
  to_pay_out = sum_of(printed, :change) + sum_of(printed, :refund_due)

  goods + discounts + sum_of(printed, :added_tax) == total
    and (subtotal == goods or (subtotal == 0 and goods == total))
    and received - to_pay_out + sum_of(printed, :due) == total
}

// The tax summary adds up down each column and across its last row, and ends in the total.
pub spec fn summary_adds_up(printed: [Amount]) -> Bool {
  net = sum_of(printed, :summary_net)
  tax = sum_of(printed, :summary_tax)
  gross = sum_of(printed, :summary_gross)

  sum_of(printed, :group_net) == net
    and sum_of(printed, :group_tax) == tax
    and sum_of(printed, :group_gross) == gross
    and net + tax == gross
    and gross == sum_of(printed, :total)
}

// Each group's net amount is followed by its tax and its gross amount, which is their sum.
pub spec fn rows_add_up(printed: [Amount]) -> Bool {
  every at, net in printed {
    if net.role is :group_net {
      at + 2 < printed.size
        and printed[at + 1].role is :group_tax
        and printed[at + 2].role is :group_gross
        and net.value.units + printed[at + 1].value.units == printed[at + 2].value.units
    }
  }
}

pub proof fn figures_add_up(sale: Sale, bill: Bill) {
  spec printed = figures(sale, bill)

  require can_settle(sale, bill.total.gross)

  claim adds_up(printed) and summary_adds_up(printed)
  claim sum_of(printed, :total) == bill.total.gross.units

  prove every role: Role {
    sum_of(printed, role)
      == sum_of(goods_figures(bill.bought.charges, :bought), role)
        + sum_of(goods_figures(bill.returned.charges, :returned), role)
        + sum_of(total_figures(bill), role)
        + sum_of(payment_figures(sale, bill.total.gross), role)
        + sum_of(summary_figures(bill), role)
  }

  charges_add_up(bill.bought.charges, :bought)
  charges_add_up(bill.returned.charges, :returned)
  totals_add_up(bill)
  payments_add_up(sale, bill.total.gross)
  summary_sums(bill)
}

pub proof fn figures_have_whole_rows(sale: Sale, bill: Bill) {
  claim rows_add_up(figures(sale, bill))

  groups_have_whole_rows(bill.groups)
}

proof fn groups_have_whole_rows(groups: [GroupTotal]) {
  claim rows_add_up(group_figures(groups))

  if groups.size > 0 {
    last = groups.size - 1
    groups_have_whole_rows(groups[..last])
  }
}

proof fn savings_add_up(savings: [Saving], role: Role, sign: Sign) {
  spec saved = savings.sum(saving => saving.amount.units)

  claim every each: Role {
    sum_of(saving_figures(savings, role, sign), each)
      == if each != role { 0 } else if sign is :plus { -saved } else { saved }
  }

  if savings.size > 0 { savings_add_up(savings[..savings.size - 1], role, sign) }
}

proof fn charges_add_up(charges: [Charge], trade: Trade) {
  spec printed = goods_figures(charges, trade)
  spec cost = charges.sum(charge => charge.price.after.units)

  claim sum_of(printed, trade.item_role) + sum_of(printed, trade.discount_role)
    == if trade is :bought { cost } else { -cost }
  claim every role: Role {
    role == trade.unit_price_role
      or role == trade.item_role
      or role == trade.discount_role
      or sum_of(printed, role) == 0
  }

  if charges.last() is some(last) {
    charges_add_up(charges[..charges.size - 1], trade)
    savings_add_up(
      last.price.savings,
      trade.discount_role,
      if trade is :bought { :plus } else { :minus },
    )
  }
}

proof fn totals_add_up(bill: Bill) {
  spec printed = total_figures(bill)

  claim sum_of(printed, :total) == bill.total.gross.units
  claim sum_of(printed, :subtotal) == bill.subtotal().units
    or (sum_of(printed, :subtotal) == 0 and bill.subtotal() == bill.total.gross)
  claim sum_of(printed, :basket_discount)
      + sum_of(printed, :returned_basket_discount)
      + sum_of(printed, :added_tax)
    == bill.total.gross.units - bill.subtotal().units
  claim every role: Role {
    role is :subtotal | :basket_discount | :returned_basket_discount | :added_tax | :total
      or sum_of(printed, role) == 0
  }

  savings_add_up(bill.bought.discountable.savings, :basket_discount, :plus)
  savings_add_up(bill.returned.discountable.savings, :returned_basket_discount, :minus)
}

proof fn payments_add_up(sale: Sale, total: Money) {
  spec printed = payment_figures(sale, total)
  spec received = sum_of(printed, :payment) + sum_of(printed, :refund)
  spec to_pay_out = sum_of(printed, :change) + sum_of(printed, :refund_due)

  require can_settle(sale, total)

  claim received - to_pay_out + sum_of(printed, :due) == total.units
  claim every role: Role {
    role is :payment | :refund | :change | :refund_due | :due or sum_of(printed, role) == 0
  }
}

proof fn groups_add_up(groups: [GroupTotal]) {
  claim every role: Role {
    sum_of(group_figures(groups), role) == match role {
      :group_net => groups.sum(each => each.taxed.net.units)
      :group_tax => groups.sum(each => each.taxed.tax.units)
      :group_gross => groups.sum(each => each.taxed.gross.units)
      else => 0
    }
  }

  if groups.size > 0 { groups_add_up(groups[..groups.size - 1]) }
}

proof fn summary_sums(bill: Bill) {
  claim every role: Role {
    sum_of(summary_figures(bill), role) == match role {
      :group_net | :summary_net => bill.total.net.units
      :group_tax | :summary_tax => bill.total.tax.units
      :group_gross | :summary_gross => bill.total.gross.units
      else => 0
    }
  }

  groups_add_up(bill.groups)
}

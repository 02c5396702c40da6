// What a receipt or a gift copy has to read as, apart from its spaces and line breaks. Only claims
// use this.
import ./amount { Sign, Trade }
import ./bill { Bill }
import ./figures { balance_of, has_subtotal }
import ./gift { Gift, GiftItem }
import ./ink { ink }
import ./layout { Paper }
import ./pricing { Saving }
import ./sale { Money, Payment, Sale, quantity_text }
import ./side { Charge, GroupTotal }
import ./tax { Taxed }

pub spec fn wording(sale: Sale, bill: Bill, paper: Paper) -> [Int] {
  heading_words(sale.shop, sale.header, paper)
    + goods_words(bill.bought.charges, :bought)
    + return_words(bill.returned.charges)
    + total_words(bill, paper)
    + payment_words(sale, bill.total.gross)
    + paper.rule()
    + summary_words(bill, paper.has_table)
    + footer_words(sale.footer, paper)
}

pub spec fn gift_wording(gift: Gift, paper: Paper) -> [Int] {
  heading_words(gift.shop, gift.header, paper)
    + ink("GIFT RECEIPT")
    + gift.items.flat_map(item => gift_item_words(item))
    + footer_words(gift.footer, paper)
}

pub spec fn gift_item_words(item: GiftItem) -> [Int] {
  ink(quantity_text(item.quantity))
    + (if item.quantity is :count(_) { ink("x") } else { [] })
    + ink(item.name)
}

pub spec fn heading_words(shop: Str, header: [Text], paper: Paper) -> [Int] {
  if shop.is_blank() and header.size == 0 { return [] }
  (if shop.is_blank() { [] } else { ink(shop) }) + header.flat_map(text => ink(text)) + paper.rule()
}

pub spec fn footer_words(footer: [Text], paper: Paper) -> [Int] {
  if footer.size == 0 { [] } else { paper.rule() + footer.flat_map(text => ink(text)) }
}

pub spec fn return_words(charges: [Charge]) -> [Int] {
  (if charges.size == 0 { [] } else { ink("RETURNED") }) + goods_words(charges, :returned)
}

pub spec fn goods_words(charges: [Charge], trade: Trade) -> [Int] {
  charges.flat_map(charge => charge_words(charge, trade))
}

pub spec fn charge_words(charge: Charge, trade: Trade) -> [Int] {
  item = charge.item
  sign: Sign = if trade is :returned { :minus } else { :plus }
  detail = labeled(quantity_text(item.quantity) + " x", item.unit_price.units)
  ink(item.name)
    + (if item.quantity == :count(1) { [] } else { detail })
    + money(sign.on(charge.price.before).units)
    + ink(utf8_of(Int(item.tax_code)))
    + saving_words(charge.price.savings, sign)
}

pub spec fn saving_words(savings: [Saving], sign: Sign) -> [Int] {
  savings.flat_map(saving => labeled(saving.name, -sign.on(saving.amount).units))
}

pub spec fn total_words(bill: Bill, paper: Paper) -> [Int] {
  paper.rule()
    + only_if(has_subtotal(bill), "Subtotal", bill.subtotal().units)
    + saving_words(bill.bought.discountable.savings, :plus)
    + saving_words(bill.returned.discountable.savings, :minus)
    + only_if(bill.taxation is :added, "Tax", bill.total.tax.units)
    + labeled("TOTAL", bill.total.gross.units)
}

pub spec fn tender_words(payments: [Payment], sign: Sign) -> [Int] {
  payments.flat_map(payment => labeled(payment.name, sign.on(payment.amount).units))
}

pub spec fn payment_words(sale: Sale, total: Money) -> [Int] {
  balance = balance_of(sale, total)
  tender_words(sale.payments, :plus)
    + tender_words(sale.refunds, :minus)
    + only_if(balance > 0, "Still due", balance)
    + only_if(balance < 0, if total < 0 { "Refund due" } else { "Change" }, -balance)
}

pub spec fn summary_words(bill: Bill, is_table: Bool) -> [Int] {
  (if is_table { ink("Rate") + ink("Net") + ink("Tax") + ink("Gross") } else { [] })
    + group_words(bill.groups, is_table)
    + row_words("All", bill.total, is_table)
}

pub spec fn group_words(groups: [GroupTotal], is_table: Bool) -> [Int] {
  groups.flat_map(each => row_words(each.group.label(), each.taxed, is_table))
}

pub spec fn row_words(label: [u8], taxed: Taxed, is_table: Bool) -> [Int] {
  (net, tax, gross) = (taxed.net.units, taxed.tax.units, taxed.gross.units)
  ink(label)
    + if is_table {
      money(net) + money(tax) + money(gross)
    } else {
      labeled("Net", net) + labeled("Tax", tax) + labeled("Gross", gross)
    }
}

pub spec fn labeled(label: [u8], cents: Int) -> [Int] { ink(label) + money(cents) }

spec fn only_if(is_printed: Bool, label: [u8], cents: Int) -> [Int] {
  if is_printed { labeled(label, cents) } else { [] }
}

spec fn money(cents: Int) -> [Int] { ink(fixed_point_text(cents, 2)) }

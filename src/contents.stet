// Chooses what a receipt says, and in what order.
import ./amount { Amount, Role, Sign, Trade }
import ./bill { Bill }
import ./entry { Detail, Entry, Rank }
import ./figures {
  can_settle, charge_figures, figures, goods_figures, group_figures, payment_figures,
  saving_figures, summary_figures, tender_figures, total_figures,
}
import ./gift { Gift, GiftItem }
import ./ink { ink, joined_ink, trimming_keeps_ink }
import ./layout { Block, Paper, amounts_of, count_summaries, ink_of }
import ./pricing { Saving, add_up }
import ./sale { Item, Money, Payment, Problem, Sale }
import ./side { Charge, GroupTotal }
import ./tax_table { TaxRow, rows_ink, summary_ink, table_amounts }
import ./wording {
  charge_words, footer_words, gift_item_words, gift_wording, goods_words, group_words,
  heading_words, labeled, payment_words, return_words, row_words, saving_words, summary_words,
  tender_words, total_words, wording,
}
import ./wrap { tidy }

pub fn receipt_blocks(sale: Sale, bill: Bill) -> List<Block> fails Problem {
  claim if succeeds { amounts_of(result) == figures(sale, bill) }
  claim if succeeds {
    every paper: Paper {
      ink_of(result, paper) == wording(sale, bill, paper) and count_summaries(result) == 1
    }
  }

  claim if can_settle(sale, bill.total.gross) { succeeds } else { fails :too_large }

  var draft = Draft {}
  draft.add_heading(sale.shop, sale.header)
  draft.add_charges(bill.bought.charges, :bought)
  draft.add_returns(bill.returned.charges)
  draft.add_totals(bill)
  draft.add_settlement(sale, bill.total.gross)
  draft.add_tax_summary(bill)
  draft.add_footer(sale.footer)
  draft.blocks
}

pub fn gift_blocks(gift: Gift) -> List<Block> {
  claim amounts_of(result) == []
  claim every paper: Paper {
    ink_of(result, paper) == gift_wording(gift, paper) and count_summaries(result) == 0
  }

  var draft = Draft {}
  draft.add_heading(gift.shop, gift.header)
  draft.add(:title("GIFT RECEIPT"))
  spec headed = draft
  for at, item in gift.items {
    invariant amounts_of(draft.blocks) == []
    invariant every paper: Paper {
      draft.wrote(headed, paper, gift.items[..at].flat_map(each => gift_item_words(each)))
    }

    draft.add(:left(gift_label(item)))
  }

  draft.add_footer(gift.footer)
  draft.blocks
}

fn gift_label(item: GiftItem) -> Text {
  claim ink(result) == gift_item_words(item)

  quantity = item.quantity.label()
  times = if item.quantity is :count(_) { " x " } else { " " }
  prove ink(" x ") == ink("x") by { joined_ink("x", " ") }

  proof joined_ink(quantity, times)
  quantity + times + trimmed(item.name)
}

// A name that was read from a file may end in a line feed, which isn't meant as a blank line. It's
// tidied first, so that whatever prints as a space counts as one.
fn trimmed(name: Str) -> Text {
  claim ink(result) == ink(name)

  tidied = tidy(name)
  proof trimming_keeps_ink(tidied)
  tidied.trim_end()
}

type Draft { blocks: List<Block> = [] }

// True if what's been added since `before` reads as `words`, and isn't a tax summary.
spec fn Draft.wrote(self, before: Draft, paper: Paper, words: [Int]) -> Bool {
  ink_of(@blocks, paper) == ink_of(before.blocks, paper) + words
    and count_summaries(@blocks) == count_summaries(before.blocks)
}

fn Draft.add(edit self, take block: Block) {
  claim every paper: Paper {
    ink_of(@blocks, paper) == ink_of(old @blocks, paper) + block.ink(paper)
  }

  claim count_summaries(@blocks) == count_summaries(old @blocks) + Int(block is :tax_table(_))
  claim @blocks.size == old @blocks.size + 1
  claim amounts_of(@blocks) == amounts_of(old @blocks) + block.amounts()

  @blocks.push(block)
}

fn Draft.add_line(edit self, label: Str, role: Role, value: Money, rank: Rank = :ordinary) {
  claim every paper: Paper { @wrote(old self, paper, labeled(label, value.units)) }
  claim amounts_of(@blocks) == amounts_of(old @blocks) + [Amount { role, value }]

  @add(:entry(Entry { label: trimmed(label), amount: Amount { role, value }, rank }))
}

fn Draft.add_heading(edit self, shop: Str, header: [Text]) {
  proved require @blocks.is_empty()
  claim every paper: Paper { @wrote(old self, paper, heading_words(shop, header, paper)) }
  claim amounts_of(@blocks) == amounts_of(old @blocks)

  if not shop.is_blank() { @add(:title(shop)) }
  @add_centered(header)
  if not @blocks.is_empty() { @add(:rule) }
}

fn Draft.add_footer(edit self, footer: [Text]) {
  claim every paper: Paper { @wrote(old self, paper, footer_words(footer, paper)) }
  claim amounts_of(@blocks) == amounts_of(old @blocks)

  if not footer.is_empty() { @add(:rule) }
  @add_centered(footer)
}

fn Draft.add_centered(edit self, texts: [Text]) {
  claim every paper: Paper { @wrote(old self, paper, texts.flat_map(text => ink(text))) }
  claim amounts_of(@blocks) == amounts_of(old @blocks)
  claim @blocks.size == old @blocks.size + texts.size

  for text in texts { @add(:centered(text)) }
}

fn Draft.add_returns(edit self, charges: [Charge]) {
  claim every paper: Paper { @wrote(old self, paper, return_words(charges)) }
  claim amounts_of(@blocks) == amounts_of(old @blocks) + goods_figures(charges, :returned)

  if not charges.is_empty() { @add(:heading("RETURNED")) }
  @add_charges(charges, :returned)
}

fn Draft.add_charges(edit self, charges: [Charge], trade: Trade) {
  claim every paper: Paper { @wrote(old self, paper, goods_words(charges, trade)) }
  claim amounts_of(@blocks) == amounts_of(old @blocks) + goods_figures(charges, trade)

  for charge in charges { @add_charge(charge, trade) }
}

// An item, with its discounts under it.
fn Draft.add_charge(edit self, charge: Charge, trade: Trade) {
  claim every paper: Paper { @wrote(old self, paper, charge_words(charge, trade)) }
  claim amounts_of(@blocks) == amounts_of(old @blocks) + charge_figures(charge, trade)

  item = charge.item
  sign: Sign = if trade is :bought { :plus } else { :minus }
  detail = detail_of(item, trade.unit_price_role)
  amount = Amount { role: trade.item_role, value: sign.on(charge.price.before) }
  @add(:entry(Entry { label: trimmed(item.name), detail, amount, mark: item.tax_code }))
  @add_savings(charge.price.savings, trade.discount_role, sign, :nested)
}

// One piece needs no detail, since its amount is its price.
fn detail_of(item: Item, role: Role) -> Detail? {
  if item.quantity == :count(1) { return none }
  unit_price = Amount { role, value: item.unit_price }
  Detail { quantity: "{item.quantity.label()} x", unit_price }
}

// `sign` is that of the goods, and their savings have the opposite one.
fn Draft.add_savings(edit self, savings: [Saving], role: Role, sign: Sign, rank: Rank) {
  claim every paper: Paper { @wrote(old self, paper, saving_words(savings, sign)) }
  claim amounts_of(@blocks) == amounts_of(old @blocks) + saving_figures(savings, role, sign)

  for saving in savings { @add_line(saving.name, role, -sign.on(saving.amount), rank) }
}

// The way from the items to the total. There's no subtotal if nothing comes between them.
fn Draft.add_totals(edit self, bill: Bill) {
  claim every paper: Paper { @wrote(old self, paper, total_words(bill, paper)) }
  claim amounts_of(@blocks) == amounts_of(old @blocks) + total_figures(bill)

  @add(:rule)
  (bought, returned) = (bill.bought.discountable, bill.returned.discountable)
  if not bought.savings.is_empty() or not returned.savings.is_empty() or bill.taxation is :added {
    @add_line("Subtotal", :subtotal, bill.subtotal())
  }

  @add_savings(bought.savings, :basket_discount, :plus, :ordinary)
  @add_savings(returned.savings, :returned_basket_discount, :minus, :ordinary)
  if bill.taxation is :added { @add_line("Tax", :added_tax, bill.total.tax) }
  @add_line("TOTAL", :total, bill.total.gross, :prominent)
}

// The payments, the refunds, and what's left to settle after them.
fn Draft.add_settlement(edit self, sale: Sale, total: Money) fails Problem {
  claim if succeeds {
    every paper: Paper { @wrote(old self, paper, payment_words(sale, total)) }
  }

  claim if can_settle(sale, total) { succeeds } else { fails :too_large }
  claim if succeeds {
    amounts_of(@blocks) == amounts_of(old @blocks) + payment_figures(sale, total)
  }

  paid: Money = add_up(sale.payments.map(payment => payment.amount))
  refunded: Money = add_up(sale.refunds.map(refund => refund.amount))
  @add_tenders(sale.payments, :payment, :plus)
  @add_tenders(sale.refunds, :refund, :minus)

  received = paid - refunded
  left = max(total, received).checked_sub(min(total, received)) else fail :too_large
  if received < total { @add_line("Still due", :due, left) }
  if received > total and total < 0 { @add_line("Refund due", :refund_due, left) }
  if received > total and total >= 0 { @add_line("Change", :change, left) }
}

fn Draft.add_tenders(edit self, payments: [Payment], role: Role, sign: Sign) {
  claim every paper: Paper { @wrote(old self, paper, tender_words(payments, sign)) }
  claim amounts_of(@blocks) == amounts_of(old @blocks) + tender_figures(payments, role, sign)

  for payment in payments { @add_line(payment.name, role, sign.on(payment.amount)) }
}

fn Draft.add_tax_summary(edit self, bill: Bill) {
  claim every paper: Paper {
    ink_of(@blocks, paper)
      == ink_of(old @blocks, paper) + paper.rule() + summary_words(bill, paper.has_table)
  }

  claim count_summaries(@blocks) == count_summaries(old @blocks) + 1
  claim amounts_of(@blocks) == amounts_of(old @blocks) + summary_figures(bill)

  @add(:rule)
  @add(:tax_table(summary_rows(bill)))
}

// A row for each group, and one for them all.
fn summary_rows(bill: Bill) -> List<TaxRow> {
  claim every is_table: Bool {
    summary_ink(result, is_table) == summary_words(bill, is_table)
  }

  claim table_amounts(result) == summary_figures(bill)

  rows = group_rows(bill.groups)
  last = TaxRow {
    label: "All",
    net: Amount { role: :summary_net, value: bill.total.net },
    tax: Amount { role: :summary_tax, value: bill.total.tax },
    gross: Amount { role: :summary_gross, value: bill.total.gross },
  }

  prove table_amounts(rows + [last]) == table_amounts(rows) + [last.net, last.tax, last.gross]

  // Without these steps, the claim about the words needs the longer search.
  prove every is_table: Bool {
    rows_ink([last], is_table) == row_words("All", bill.total, is_table)
  }

  prove every is_table: Bool {
    rows_ink(rows + [last], is_table) == rows_ink(rows, is_table) + rows_ink([last], is_table)
  }

  rows + [last]
}

fn group_rows(groups: [GroupTotal]) -> List<TaxRow> {
  claim every is_table: Bool { rows_ink(result, is_table) == group_words(groups, is_table) }
  claim table_amounts(result) == group_figures(groups)

  var rows = List<TaxRow>()
  for at, GroupTotal { group, taxed } in groups {
    invariant every is_table: Bool {
      rows_ink(rows, is_table) == group_words(groups[..at], is_table)
    }

    rows.push(TaxRow {
      label: group.label(),
      net: Amount { role: :group_net, value: taxed.net },
      tax: Amount { role: :group_tax, value: taxed.tax },
      gross: Amount { role: :group_gross, value: taxed.gross },
    })
  }

  rows
}

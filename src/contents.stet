// Chooses what a receipt says, and in what order.
import ./amount { Amount, Role, sum_of }
import ./bill { Bill, Charge, GroupTotal }
import ./entry { Detail, Entry, Rank }
import ./figures {
  amount_paid, charge_figures, figures, group_figures, payment_figures, saving_figures,
  summary_figures, total_figures,
}
import ./gift { Gift }
import ./layout { Block, amounts_of }
import ./pricing { Saving, add_up }
import ./sale { Item, Money, Payment, Price, Problem, Sale }
import ./tax { Taxed }
import ./tax_table { TaxRow, table_amounts }

// The sums that a customer could check with a pencil.
pub spec fn adds_up(printed: [Amount]) -> Bool {
  goods = sum_of(printed, :item) + sum_of(printed, :item_discount)
  total = sum_of(printed, :total)
  subtotal = sum_of(printed, :subtotal)

  goods + sum_of(printed, :basket_discount) + sum_of(printed, :added_tax) == total
    and (subtotal == goods or (subtotal == 0 and goods == total))
    and sum_of(printed, :payment) - sum_of(printed, :change) + sum_of(printed, :due) == total
}

// The tax summary adds up down each column and across its last row, and ends in the total.
pub spec fn summary_adds_up(printed: [Amount]) -> Bool {
  net = sum_of(printed, :summary_net)
  tax = sum_of(printed, :summary_tax)
  gross = sum_of(printed, :summary_gross)

  sum_of(printed, :group_net) == net
    and sum_of(printed, :group_tax) == tax
    and sum_of(printed, :group_gross) == gross
    and net + tax == gross
    and gross == sum_of(printed, :total)
}

// Each group's net amount is followed by its tax and its gross amount, which is their sum.
pub spec fn rows_add_up(printed: [Amount]) -> Bool {
  every at, net in printed {
    if net.role is :group_net {
      at + 2 < printed.size
        and printed[at + 1].role is :group_tax
        and printed[at + 2].role is :group_gross
        and net.value.units + printed[at + 1].value.units == printed[at + 2].value.units
    }
  }
}

pub fn receipt_blocks(sale: Sale, bill: Bill) -> List<Block> fails Problem {
  claim if succeeds {
    adds_up(amounts_of(result)) and summary_adds_up(amounts_of(result))
  }

  claim if succeeds { rows_add_up(amounts_of(result)) }
  claim if succeeds { sum_of(amounts_of(result), :total) == bill.total.gross.units }
  claim if succeeds { amounts_of(result) == figures(sale, bill) }
  claim if amount_paid(sale.payments) > Int.max_value() { fails :too_large } else { succeeds }

  var draft = Draft {}
  draft.add_heading(sale.shop, sale.header)
  for at, charge in bill.charges {
    invariant draft.sum(:item) + draft.sum(:item_discount)
      == bill.charges[..at].sum(each => each.price.after.units)
    invariant every role: Role {
      role is :unit_price | :item | :item_discount or draft.sum(role) == 0
    }

    invariant amounts_of(draft.blocks) == bill.charges[..at].flat_map(each => charge_figures(each))

    draft.add_charge(charge)
  }

  draft.add_totals(bill)
  draft.add_payments(sale.payments, bill.total.gross)
  draft.add_tax_summary(bill)
  draft.add_footer(sale.footer)
  draft.blocks
}

pub fn gift_blocks(gift: Gift) -> List<Block> {
  claim amounts_of(result) == []

  var draft = Draft {}
  draft.add_heading(gift.shop, gift.header)
  draft.add(:title("GIFT RECEIPT"))
  for item in gift.items {
    invariant amounts_of(draft.blocks) == []

    times = if item.quantity is :count(_) { " x" } else { "" }
    draft.add(:left("{item.quantity.label()}{times} {item.name}"))
  }

  draft.add_footer(gift.footer)
  draft.blocks
}

type Draft { blocks: List<Block> = [] }
  claim rows_add_up(amounts_of(@blocks))

spec fn Draft.sum(self, role: Role) -> Int {
  opaque
  sum_of(amounts_of(@blocks), role)
}

// How much has been printed for a role since `before`.
spec fn Draft.added(self, before: Draft, role: Role) -> Int { @sum(role) - before.sum(role) }

fn Draft.add(edit self, take block: Block) {
  proved require rows_add_up(block.amounts())
  claim amounts_of(@blocks) == amounts_of(old @blocks) + block.amounts()
  claim every role: Role { @added(old self, role) == sum_of(block.amounts(), role) }

  @blocks.push(block)
}

fn Draft.add_line(edit self, label: Str, role: Role, value: Money, rank: Rank = :ordinary) {
  proved require role is not :group_net
  claim amounts_of(@blocks) == amounts_of(old @blocks) + [Amount { role, value }]
  claim every each: Role {
    @added(old self, each) == if each == role { value.units } else { 0 }
  }

  @add(:entry(Entry { label, amount: Amount { role, value }, rank }))
}

fn Draft.add_heading(edit self, shop: Str, header: [Text]) {
  claim amounts_of(@blocks) == amounts_of(old @blocks)

  if not shop.is_blank() { @add(:title(shop)) }
  for text in header { @add(:centered(text)) }
  if not @blocks.is_empty() { @add(:rule) }
}

fn Draft.add_footer(edit self, footer: [Text]) {
  claim amounts_of(@blocks) == amounts_of(old @blocks)

  if not footer.is_empty() { @add(:rule) }
  for text in footer { @add(:centered(text)) }
}

// An item, with its discounts under it.
fn Draft.add_charge(edit self, charge: Charge) {
  claim amounts_of(@blocks) == amounts_of(old @blocks) + charge_figures(charge)
  claim @added(old self, :item) + @added(old self, :item_discount) == charge.price.after.units
  claim every role: Role {
    role is :unit_price | :item | :item_discount or @added(old self, role) == 0
  }

  item = charge.item
  amount = Amount { role: :item, value: charge.price.before }
  @add(:entry(Entry { label: item.name, detail: detail_of(item), amount, mark: item.tax_code }))
  @add_savings(charge.price.savings, :item_discount, :nested)
}

// One piece needs no detail, since its amount is its price.
fn detail_of(item: Item) -> Detail? {
  if item.quantity == :count(1) { return none }
  unit_price = Amount { role: :unit_price, value: item.unit_price }
  Detail { quantity: "{item.quantity.label()} x", unit_price }
}

fn Draft.add_savings(edit self, savings: [Saving], role: Role, rank: Rank) {
  proved require role is not :group_net
  claim amounts_of(@blocks) == amounts_of(old @blocks) + saving_figures(savings, role)
  claim @added(old self, role) == -savings.sum(saving => saving.amount.units)
  claim every other: Role { other == role or @added(old self, other) == 0 }

  for saving in savings { @add_line(saving.name, role, -saving.amount, rank) }
}

// The way from the items to the total. There's no subtotal if nothing comes between them.
fn Draft.add_totals(edit self, bill: Bill) {
  claim amounts_of(@blocks) == amounts_of(old @blocks) + total_figures(bill)
  claim @added(old self, :total) == bill.total.gross.units
  claim @added(old self, :subtotal) == bill.basket.before.units
    or (@added(old self, :subtotal) == 0 and bill.basket.before == bill.total.gross)
  claim @added(old self, :basket_discount) + @added(old self, :added_tax)
    == bill.total.gross.units - bill.basket.before.units
  claim every role: Role {
    role is :subtotal | :basket_discount | :added_tax | :total or @added(old self, role) == 0
  }

  @add(:rule)
  if not bill.basket.savings.is_empty() or bill.taxation is :added {
    @add_line("Subtotal", :subtotal, bill.basket.before)
  }

  @add_savings(bill.basket.savings, :basket_discount, :ordinary)
  if bill.taxation is :added { @add_line("Tax", :added_tax, bill.total.tax) }
  @add_line("TOTAL", :total, bill.total.gross, :prominent)
}

fn Draft.add_payments(edit self, payments: [Payment], total: Price) fails Problem {
  claim if amount_paid(payments) > Int.max_value() { fails :too_large } else { succeeds }
  claim if succeeds {
    amounts_of(@blocks) == amounts_of(old @blocks) + payment_figures(payments, total)
  }

  claim if succeeds {
    @added(old self, :payment) - @added(old self, :change) + @added(old self, :due) == total.units
  }

  claim every role: Role {
    role is :payment | :change | :due or @added(old self, role) == 0
  }

  paid = add_up(payments.map(payment => payment.amount))
  for at, payment in payments {
    invariant @added(old self, :payment) == payments[..at].sum(each => each.amount.units)
    invariant every role: Role { role is :payment or @added(old self, role) == 0 }
    invariant amounts_of(@blocks)
      == amounts_of(old @blocks)
        + payments[..at].map(each => Amount { role: :payment, value: each.amount })

    @add_line(payment.name, :payment, payment.amount)
  }

  if paid > total { @add_line("Change", :change, paid - total) }
  if paid < total { @add_line("Still due", :due, total - paid) }
}

fn Draft.add_tax_summary(edit self, bill: Bill) {
  claim amounts_of(@blocks) == amounts_of(old @blocks) + summary_figures(bill)
  claim every role: Role { @added(old self, role) == summary_sum(bill.total, role) }

  @add(:rule)
  @add(:tax_table(summary_rows(bill)))
}

spec fn summary_sum(total: Taxed, role: Role) -> Int {
  match role {
    :group_net | :summary_net => total.net.units
    :group_tax | :summary_tax => total.tax.units
    :group_gross | :summary_gross => total.gross.units
    else => 0
  }
}

// A row for each group, and one for them all.
fn summary_rows(bill: Bill) -> List<TaxRow> {
  claim table_amounts(result) == summary_figures(bill)
  claim rows_add_up(table_amounts(result))
  claim every role: Role {
    sum_of(table_amounts(result), role) == summary_sum(bill.total, role)
  }

  rows = group_rows(bill.groups)
  last = TaxRow {
    label: "All",
    net: Amount { role: :summary_net, value: bill.total.net },
    tax: Amount { role: :summary_tax, value: bill.total.tax },
    gross: Amount { role: :summary_gross, value: bill.total.gross },
  }

  prove table_amounts(rows + [last]) == table_amounts(rows) + [last.net, last.tax, last.gross]

  rows + [last]
}

fn group_rows(groups: [GroupTotal]) -> List<TaxRow> {
  claim table_amounts(result) == group_figures(groups)
  claim rows_add_up(table_amounts(result))
  claim every role: Role {
    sum_of(table_amounts(result), role) == match role {
      :group_net => groups.sum(each => each.taxed.net.units)
      :group_tax => groups.sum(each => each.taxed.tax.units)
      :group_gross => groups.sum(each => each.taxed.gross.units)
      else => 0
    }
  }

  var rows = List<TaxRow>()
  for GroupTotal { group, taxed } in groups {
    rows.push(TaxRow {
      label: "{group.code} {group.rate.text().without_trailing_zeros()}%",
      net: Amount { role: :group_net, value: taxed.net },
      tax: Amount { role: :group_tax, value: taxed.tax },
      gross: Amount { role: :group_gross, value: taxed.gross },
    })
  }

  rows
}

// Works out all of a sale's figures, with no thought for how they're printed.
import unicode
import ./goods { Goods, Taxes, has_code }
import ./sale { Item, Money, Problem, Sale, TaxGroup, Taxation }
import ./side { GroupTotal, Side, has_distinct_codes }
import ./tax { Taxed, above_zero, add_up_taxed, below_zero, can_add_up, tax_difference }

pub type Bill {
  pub readonly bought: Side,
  // The returned goods as they were sold, so none of these figures is negative.
  pub readonly returned: Side,
  pub readonly taxation: Taxation,
  // What's bought less what's returned, for each group that has an item of either kind.
  pub readonly groups: List<GroupTotal>,
  pub readonly total: Taxed,
}
  claim @total.charged(@taxation)
    == @bought.total.charged(@taxation) - @returned.total.charged(@taxation)
  claim @bought.taxation == @taxation and @returned.taxation == @taxation
  claim @total.net.units == @groups.sum(each => each.taxed.net.units)
  claim @total.tax.units == @groups.sum(each => each.taxed.tax.units)
  claim @total.gross.units == @groups.sum(each => each.taxed.gross.units)

// What's bought less what's returned, after all discounts and before any added tax.
pub spec fn discounted_total(sale: Sale) -> Int {
  Goods.bought(sale).after_all_discounts() - Goods.returned(sale).after_all_discounts()
}

pub spec fn is_in_use(group: TaxGroup, sale: Sale) -> Bool {
  sale.items.any(item => item.tax_code == group.code)
    or sale.returned_items.any(item => item.tax_code == group.code)
}

// The groups that get a row in the tax summary.
pub spec fn groups_in_use(sale: Sale) -> [TaxGroup] {
  sale.tax_groups.filter(group => is_in_use(group, sale))
}

pub spec fn taxes_in_use(sale: Sale) -> Taxes {
  Taxes { groups: groups_in_use(sale), taxation: sale.taxation }
}

// True if each group is taxed at its own rate, on what's bought in it less what's returned.
pub spec fn are_balances_of(
  rows: [GroupTotal],
  bought: [GroupTotal],
  returned: [GroupTotal],
  taxation: Taxation,
) -> Bool {
  rows.size == bought.size and rows.size == returned.size and every at, row in rows {
    row.group == bought[at].group
      and row.taxed.charged(taxation)
        == bought[at].taxed.charged(taxation) - returned[at].taxed.charged(taxation)
      and row.taxed.is_at(row.group.rate, taxation)
  }
}

// True if each of the bill's figures is the one that the sale calls for.
pub spec fn Bill.is_for(self, sale: Sale) -> Bool {
  @bought.is_for(Goods.bought(sale), taxes_in_use(sale))
    and @returned.is_for(Goods.returned(sale), taxes_in_use(sale))
    and @taxation == sale.taxation
    and are_balances_of(@groups, @bought.groups, @returned.groups, sale.taxation)
}

spec fn is_bad_code(groups: [TaxGroup], at: Int) -> Bool {
  0 <= at < groups.size
    and (not is_visible(groups[at].code) or has_code(groups[..at], groups[at].code))
}

// True if `problem` is a true thing to say of the sale's figures.
pub spec fn has_problem(sale: Sale, problem: Problem) -> Bool {
  match problem {
    :too_narrow(_) => false
    :bad_tax_code(at) => is_bad_code(sale.tax_groups, at)
    :too_large => purchases_have(sale, :too_large) or returns_have(sale, :too_large)
    :item_below_zero(_) | :basket_below_zero | :unknown_tax_code(_) => purchases_have(sale, problem)
    :returned_item_below_zero(at) => returns_have(sale, :item_below_zero(at))
    :returned_basket_below_zero => returns_have(sale, :basket_below_zero)
    :returned_unknown_tax_code(at) => returns_have(sale, :unknown_tax_code(at))
  }
}

spec fn all_taxes(sale: Sale) -> Taxes {
  Taxes { groups: sale.tax_groups, taxation: sale.taxation }
}

spec fn purchases_have(sale: Sale, problem: Problem) -> Bool {
  Goods.bought(sale).have_problem(all_taxes(sale), problem)
}

spec fn returns_have(sale: Sale, problem: Problem) -> Bool {
  Goods.returned(sale).have_problem(all_taxes(sale), problem)
}

pub fn Bill.of(sale: Sale) -> Bill fails Problem {
  spec bought_goods = Goods.bought(sale)
  spec returned_goods = Goods.returned(sale)
  spec in_use = taxes_in_use(sale)

  claim if succeeds { result.is_for(sale) }
  claim if fails problem { has_problem(sale, problem) }
  claim if succeeds {
    every problem: Problem { problem is :too_large or not has_problem(sale, problem) }
  }

  // Each side is worked out by itself, and putting them together is never refused.
  claim if succeeds {
    has_distinct_codes(in_use.groups)
      and identical(result.bought, Side.of(bought_goods, in_use))
      and identical(result.returned, Side.of(returned_goods, in_use))
  }

  claim if fails problem and problem is not :bad_tax_code(_) {
    has_distinct_codes(in_use.groups)
      and (Side.of(bought_goods, in_use) fails _ or Side.of(returned_goods, in_use) fails _)
  }

  check_tax_codes(sale.tax_groups)
  used = sale.tax_groups.filter(
    group => is_used(group, sale.items) or is_used(group, sale.returned_items)
  )
  prove used == in_use.groups
  taxes = Taxes { groups: used, taxation: sale.taxation }
  bought = Side.of(Goods.bought(sale), taxes)
  returned = Side.of(Goods.returned(sale), taxes) catch problem { fail about_returns(problem) }
  groups = balance_groups(bought.groups, returned.groups, sale.taxation)

  // Both sides fit in 64 bits, so their difference does.
  prove can_add_up(groups.map(each => each.taxed))
  total = add_up_taxed(groups.map(each => each.taxed))
  proof charged_adds_up(bought.groups, bought.total, sale.taxation)
  proof charged_adds_up(returned.groups, returned.total, sale.taxation)
  proof charged_adds_up(groups, total, sale.taxation)
  Bill { bought, returned, taxation: sale.taxation, groups, total }
}

// What's bought less what's returned, before any basket discount.
pub fn Bill.subtotal(self) -> Money {
  claim result.units == @bought.subtotal.units - @returned.subtotal.units

  @bought.subtotal - @returned.subtotal
}

fn is_used(group: TaxGroup, items: [Item]) -> Bool {
  items.any(item => item.tax_code == group.code)
}

fn about_returns(problem: Problem) -> Problem {
  match problem {
    :item_below_zero(at) => :returned_item_below_zero(at)
    :basket_below_zero => :returned_basket_below_zero
    :unknown_tax_code(at) => :returned_unknown_tax_code(at)
    else => problem
  }
}

spec fn are_sold(totals: [GroupTotal], taxation: Taxation) -> Bool {
  every each in totals { each.taxed.is_sold_at(each.group.rate, taxation) }
}

spec fn charged_in(totals: [GroupTotal], taxation: Taxation) -> Int {
  totals.sum(each => each.taxed.charged(taxation))
}

proof fn charged_adds_up(totals: [GroupTotal], sum: Taxed, taxation: Taxation) {
  require sum.net.units == totals.sum(each => each.taxed.net.units)
  require sum.gross.units == gross_of(totals)
  claim sum.charged(taxation) == charged_in(totals, taxation)
}

spec fn gross_of(totals: [GroupTotal]) -> Int { totals.sum(each => each.taxed.gross.units) }

fn balance_groups(
  bought: [GroupTotal],
  returned: [GroupTotal],
  taxation: Taxation,
) -> List<GroupTotal> fails Problem {
  proved require bought.map(each => each.group) == returned.map(each => each.group)
  proved require are_sold(bought, taxation) and are_sold(returned, taxation)
  claim succeeds and are_balances_of(result, bought, returned, taxation)
  claim succeeds
    and charged_in(result, taxation)
      == charged_in(bought, taxation) - charged_in(returned, taxation)

  // The rows lie between the two sides, so they can be added up if each side can.
  claim succeeds and every row in result { row.taxed.has_one_sign() }
  claim succeeds and above_zero(result.map(row => row.taxed)) <= gross_of(bought)
  claim succeeds and below_zero(result.map(row => row.taxed)) <= gross_of(returned)

  var rows = List<GroupTotal>()
  for at, GroupTotal { group, taxed } in bought {
    invariant charged_in(rows, taxation)
      == charged_in(bought[..at], taxation) - charged_in(returned[..at], taxation)

    // Each row lies between its two sides, so the rows so far do.
    invariant above_zero(rows.map(row => row.taxed)) <= gross_of(bought[..at])

    // The same for the returns. The proof can do without it, but it's half of the reason.
    invariant below_zero(rows.map(row => row.taxed)) <= gross_of(returned[..at])

    prove returned[at].group == group
    balance = tax_difference(taxed, returned[at].taxed, group.rate, taxation)
    rows.push(GroupTotal { group, taxed: balance })
  }

  rows
}

fn check_tax_codes(groups: [TaxGroup]) fails Problem {
  claim if succeeds {
    has_distinct_codes(groups) and every group in groups { is_visible(group.code) }
  }

  claim if fails problem { problem is :bad_tax_code(at) and is_bad_code(groups, at) }

  var codes = Set<Char>()
  for at, group in groups {
    invariant every code: Char {
      codes.has(code) == groups[..at].any(each => each.code == code)
    }

    if not is_visible(group.code) or not codes.add(group.code) { fail :bad_tax_code(at) }
  }
}

fn is_visible(c: Char) -> Bool {
  // The claims about refusals call this too, so they'd hold if it refused every code.
  claim if '!' <= c <= '~' { result }

  unicode.is_printable(c)
    and unicode.char_width(c) > 0
    and not c.is_space()
    and not unicode.is_default_ignorable(c)
}

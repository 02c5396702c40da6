// Works out all of a sale's figures, with no thought for how they're printed.
import unicode
import ./sale { Problem, Sale, TaxGroup, Taxation }
import ./side { GroupTotal, Side, goods_have_problem, has_code, has_distinct_codes, worth_of }
import ./tax { Taxed }

pub type Bill {
  pub readonly bought: Side,
  pub readonly taxation: Taxation,
  // Only the groups that have items.
  pub readonly groups: List<GroupTotal>,
  pub readonly total: Taxed,
}
  claim @total.charged(@taxation) == @bought.basket.after.units
  claim @total.net.units == @groups.sum(each => each.taxed.net.units)
  claim @total.tax.units == @groups.sum(each => each.taxed.tax.units)
  claim @total.gross.units == @groups.sum(each => each.taxed.gross.units)

// What the goods cost after all discounts, and before any added tax.
pub spec fn discounted_total(sale: Sale) -> Int { worth_of(sale.items, sale.basket_discounts) }

// The groups that get a row in the tax summary.
spec fn groups_in_use(sale: Sale) -> [TaxGroup] {
  sale.tax_groups.filter(group => sale.items.any(item => item.tax_code == group.code))
}

// True if each of the bill's figures is the one that the sale calls for.
pub spec fn Bill.is_for(self, sale: Sale) -> Bool {
  @bought.is_for(sale.items, sale.basket_discounts, groups_in_use(sale), sale.taxation)
    and @taxation == sale.taxation
    and @groups == @bought.groups
}

spec fn is_bad_code(groups: [TaxGroup], at: Int) -> Bool {
  0 <= at < groups.size
    and (not is_visible(groups[at].code) or has_code(groups[..at], groups[at].code))
}

// True if `problem` is a true thing to say of the sale's figures.
pub spec fn has_problem(sale: Sale, problem: Problem) -> Bool {
  if problem is :bad_tax_code(at) { return is_bad_code(sale.tax_groups, at) }
  goods_have_problem(sale.items, sale.basket_discounts, sale.tax_groups, sale.taxation, problem)
}

pub fn Bill.of(sale: Sale) -> Bill fails Problem {
  claim if succeeds { result.is_for(sale) }
  claim if fails problem { has_problem(sale, problem) }
  claim if succeeds {
    every problem: Problem { problem is :too_large or not has_problem(sale, problem) }
  }

  check_tax_codes(sale.tax_groups)
  used = sale.tax_groups.filter(group => sale.items.any(item => item.tax_code == group.code))
  bought = Side.of(sale.items, sale.basket_discounts, used, sale.taxation)
  Bill { taxation: sale.taxation, groups: bought.groups, total: bought.total, bought }
}

fn check_tax_codes(groups: [TaxGroup]) fails Problem {
  claim if succeeds {
    has_distinct_codes(groups) and every group in groups { is_visible(group.code) }
  }

  claim if fails problem { problem is :bad_tax_code(at) and is_bad_code(groups, at) }

  var codes = Set<Char>()
  for at, group in groups {
    invariant every code: Char {
      codes.has(code) == groups[..at].any(each => each.code == code)
    }

    if not is_visible(group.code) or not codes.add(group.code) { fail :bad_tax_code(at) }
  }
}

fn is_visible(c: Char) -> Bool {
  // The claims about refusals call this too, so they'd hold if it refused every code.
  claim if '!' <= c <= '~' { result }

  unicode.is_printable(c)
    and unicode.char_width(c) > 0
    and not c.is_space()
    and not unicode.is_default_ignorable(c)
}

// Lays out the tax summary, as a table if that fits and otherwise with a line for each amount.
import ./amount { Amount, written }
import ./entry { Entry, all_fit }
import ./ink { ink }
import ./page { Page, amounts_on, ink_on }
import ./span { Span }
import ./wrap { wrap }

pub data TaxRow { label: Text, net: Amount, tax: Amount, gross: Amount }

pub fn TaxRow.amounts(self) -> List<Amount> { [@net, @tax, @gross] }

pub spec fn table_amounts(rows: [TaxRow]) -> [Amount] {
  rows.flat_map(row => [row.net, row.tax, row.gross])
}

// What the summary reads as. A table has its titles once, and a stack has them in each row.
pub spec fn summary_ink(rows: [TaxRow], is_table: Bool) -> [Int] {
  (if is_table { ink("Rate") + ink("Net") + ink("Tax") + ink("Gross") } else { [] })
    + rows_ink(rows, is_table)
}

pub spec fn rows_ink(rows: [TaxRow], is_table: Bool) -> [Int] {
  rows.flat_map(row => row.ink(is_table))
}

spec fn TaxRow.ink(self, is_table: Bool) -> [Int] {
  ink(@label)
    + cell_ink("Net", @net, is_table)
    + cell_ink("Tax", @tax, is_table)
    + cell_ink("Gross", @gross, is_table)
}

spec fn cell_ink(title: [u8], amount: Amount, is_table: Bool) -> [Int] {
  if is_table { ink(written(amount)) } else { ink(title) + ink(written(amount)) }
}

const net_title = "Net"
const tax_title = "Tax"
const gross_title = "Gross"

// Prints the rows so that the last amount of each ends at the column `edge`.
pub fn print_tax_table(edit page: Page, rows: [TaxRow], edge: Int) {
  proved require all_fit(table_amounts(rows), edge) and edge <= page.columns
  claim amounts_on(page.lines) == amounts_on(old page.lines) + table_amounts(rows)
  claim page.columns == old page.columns
  claim ink_on(page.lines) == ink_on(old page.lines) + summary_ink(rows, true)
    or ink_on(page.lines) == ink_on(old page.lines) + summary_ink(rows, false)

  titles = Cells.titles()
  grid = rows.map(row => Cells.of(row))
  widths = Widths.of([titles] + grid)
  gap = (edge - widths.label - widths.net - widths.tax - widths.gross) / 3
  if gap >= 1 { page.print(titles.joined(widths, edge, gap), :plain) }
  for at, row in rows {
    invariant amounts_on(page.lines) == amounts_on(old page.lines) + table_amounts(rows[..at])
    invariant ink_on(page.lines) == ink_on(old page.lines) + summary_ink(rows[..at], gap >= 1)

    if gap >= 1 {
      page.print(grid[at].joined(widths, edge, gap), :plain)
    } else {
      row.print_stacked(edit page, edge)
    }
  }
}

data Cells { label: Span, net: Span, tax: Span, gross: Span }

fn Cells.titles() -> Cells {
  claim result.amounts() == []
  claim result.ink() == summary_ink([], true)

  Cells {
    label: Span.words("Rate"),
    net: Span.words(net_title),
    tax: Span.words(tax_title),
    gross: Span.words(gross_title),
  }
}

fn Cells.of(row: TaxRow) -> Cells {
  claim result.amounts() == row.amounts()
  claim result.ink() == row.ink(true)

  Cells {
    label: Span.words(row.label),
    net: Span.amount(row.net),
    tax: Span.amount(row.tax),
    gross: Span.amount(row.gross),
  }
}

spec fn Cells.amounts(self) -> [Amount] {
  @label.amounts + @net.amounts + @tax.amounts + @gross.amounts
}

spec fn Cells.ink(self) -> [Int] {
  ink(@label.text) + ink(@net.text) + ink(@tax.text) + ink(@gross.text)
}

// Aligns each amount to the right of its column. The columns are at least `gap` apart.
fn Cells.joined(self, widths: Widths, edge: Int, gap: Int) -> Span {
  proved require widths.hold(self) and gap >= 1
  proved require widths.label + widths.net + widths.tax + widths.gross + 3 * gap <= edge
  claim result.width == edge and result.amounts == @amounts()
  claim ink(result.text) == @ink()

  tax_edge = edge - widths.gross - gap
  net_edge = tax_edge - widths.tax - gap
  @label
    .then(net_edge - @label.width - @net.width, @net)
    .then(tax_edge - net_edge - @tax.width, @tax)
    .then(edge - tax_edge - @gross.width, @gross)
}

data Widths { label: Int = 0, net: Int = 0, tax: Int = 0, gross: Int = 0 }

spec fn Widths.hold(self, cells: Cells) -> Bool {
  cells.label.width <= @label
    and cells.net.width <= @net
    and cells.tax.width <= @tax
    and cells.gross.width <= @gross
}

fn Widths.of(grid: [Cells]) -> Widths {
  claim every cells in grid { result.hold(cells) }

  var widths = Widths {}
  for cells in grid {
    widths.label = max(widths.label, cells.label.width)
    widths.net = max(widths.net, cells.net.width)
    widths.tax = max(widths.tax, cells.tax.width)
    widths.gross = max(widths.gross, cells.gross.width)
  }

  widths
}

fn TaxRow.print_stacked(self, edit page: Page, edge: Int) {
  proved require all_fit(@amounts(), edge) and edge <= page.columns
  claim amounts_on(page.lines) == amounts_on(old page.lines) + @amounts()
  claim page.columns == old page.columns
  claim ink_on(page.lines) == ink_on(old page.lines) + @ink(false)

  page.print_all(wrap(@label, page.columns), :plain)
  Entry { label: net_title, amount: @net, rank: :nested }.print(edit page, edge)
  Entry { label: tax_title, amount: @tax, rank: :nested }.print(edit page, edge)
  Entry { label: gross_title, amount: @gross, rank: :nested }.print(edit page, edge)
}

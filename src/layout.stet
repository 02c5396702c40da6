// Fits a receipt's blocks to a roll of paper.
import ./amount { Amount }
import ./entry { Entry, all_fit }
import ./page { Columns, Line, Page, Style, amounts_on, is_printable }
import ./sale { Problem }
import ./span { Span }
import ./tax_table { TaxRow, print_tax_table, table_amounts }
import ./wrap { wrap }

// A part of a receipt, before any paper is chosen.
pub type Block =
  | title(Text)
  | centered(Text)
  | left(Text)
  | rule
  | entry(Entry)
  | tax_table(List<TaxRow>)

pub spec fn Block.amounts(self) -> [Amount] {
  match self {
    :title(_) | :centered(_) | :left(_) | :rule => []
    :entry(entry) => entry.amounts()
    :tax_table(rows) => table_amounts(rows)
  }
}

fn Block.margin(self) -> Int {
  claim 0 <= result <= 3

  if self is :entry(entry) { entry.margin() } else { 0 }
}

pub spec fn amounts_of(blocks: [Block]) -> [Amount] { blocks.flat_map(block => block.amounts()) }

// Amounts are aligned in one column, with a margin to its right for the tax codes. It fails if the
// paper can't hold the widest amount and that margin, since words can be wrapped and amounts can't.
pub fn lay_out(blocks: [Block], columns: Columns) -> List<Line> fails Problem {
  claim if succeeds {
    every line in result { is_printable(line, columns) }
  }

  claim if succeeds { amounts_on(result) == amounts_of(blocks) }
  claim if all_fit(amounts_of(blocks), columns - 3) { succeeds }
  claim fails == (columns_needed(blocks) > columns)
  claim if fails problem { problem == :too_narrow(columns_needed(blocks)) }

  needed = columns_needed(blocks)
  if needed > columns { fail :too_narrow(needed) }

  edge = columns - margin_of(blocks)
  var page = Page.new(columns)
  for at, block in blocks {
    invariant page.columns == columns and amounts_on(page.lines) == amounts_of(blocks[..at])

    block.print(edit page, edge)
  }

  page.into_lines()
}

fn margin_of(blocks: [Block]) -> Int {
  claim 0 <= result <= 3 and every block in blocks { block.margin() <= result }

  blocks.map(block => block.margin()).max() else 0
}

fn columns_needed(blocks: [Block]) -> Int {
  claim is_widest(result - margin_of(blocks), amounts_of(blocks))
  claim every block in blocks { all_fit(block.amounts(), result - margin_of(blocks)) }

  (blocks.map(block => block.widest_amount()).max() else 0) + margin_of(blocks)
}

spec fn is_widest(width: Int, amounts: [Amount]) -> Bool {
  width >= 0 and all_fit(amounts, width) and (width == 0 or not all_fit(amounts, width - 1))
}

fn Block.widest_amount(self) -> Int {
  claim is_widest(result, @amounts())

  match self {
    :title(_) | :centered(_) | :left(_) | :rule => 0
    :entry(entry) => widest(entry.amounts())
    :tax_table(rows) => widest(rows.flat_map(row => row.amounts()))
  }
}

fn widest(amounts: [Amount]) -> Int {
  claim is_widest(result, amounts)

  var width = 0
  for amount in amounts { width = max(width, Span.amount(amount).width) }
  width
}

fn Block.print(self, edit page: Page, edge: Int) {
  proved require all_fit(@amounts(), edge) and edge + @margin() <= page.columns
  claim amounts_on(page.lines) == amounts_on(old page.lines) + @amounts()
  claim page.columns == old page.columns

  match self {
    :title(text) => {
      is_wide = wrap(text, page.columns / 2).size == 1
      print_centered(edit page, text, if is_wide { :wide } else { :bold })
    }
    :centered(text) => print_centered(edit page, text, :plain)
    :left(text) => page.print_all(wrap(text, page.columns), :plain)
    :rule => page.print(Span.rule(page.columns), :plain)
    :entry(entry) => entry.print(edit page, edge)
    :tax_table(rows) => print_tax_table(edit page, rows, edge)
  }
}

fn print_centered(edit page: Page, text: Str, style: Style) {
  claim amounts_on(page.lines) == amounts_on(old page.lines) and page.columns == old page.columns

  width = if style is :wide { page.columns / 2 } else { page.columns }
  for row in wrap(text, width) {
    page.print(
      if row.text.is_empty() { row } else { row.moved_right((width - row.width) / 2) },
      style,
    )
  }
}

// Fits a receipt's blocks to a roll of paper.
import ./amount { Amount }
import ./entry { Entry, all_fit }
import ./ink { ink }
import ./page { Columns, Line, Page, Style, amounts_on, ink_on, is_printable }
import ./sale { Problem }
import ./span { Span, ink_in }
import ./tax_table { TaxRow, print_tax_table, summary_ink, table_amounts }
import ./wrap { wrap }

// A part of a receipt, before any paper is chosen.
pub type Block =
  | title(Text)
  | centered(Text)
  | left(Text)
  | heading(Text)
  | rule
  | entry(Entry)
  | tax_table(List<TaxRow>)

pub spec fn Block.amounts(self) -> [Amount] {
  match self {
    :title(_) | :centered(_) | :left(_) | :heading(_) | :rule => []
    :entry(entry) => entry.amounts()
    :tax_table(rows) => table_amounts(rows)
  }
}

fn Block.margin(self) -> Int {
  claim 0 <= result <= 3

  if self is :entry(entry) { entry.margin() } else { 0 }
}

pub spec fn amounts_of(blocks: [Block]) -> [Amount] { blocks.flat_map(block => block.amounts()) }

// All that the paper can change about a receipt's ink: how long a rule is, and whether the tax
// summary is a table.
pub spec data Paper { columns: Columns, has_table: Bool }

pub spec fn Paper.rule(self) -> [Int] { ink(repeated_byte('-', @columns)) }

pub spec fn Block.ink(self, paper: Paper) -> [Int] {
  match self {
    :title(text) | :centered(text) | :left(text) | :heading(text) => ink(text)
    :rule => paper.rule()
    :entry(entry) => entry.ink()
    :tax_table(rows) => summary_ink(rows, paper.has_table)
  }
}

pub spec fn ink_of(blocks: [Block], paper: Paper) -> [Int] {
  blocks.flat_map(block => block.ink(paper))
}

pub spec fn count_summaries(blocks: [Block]) -> Int {
  blocks.count(block => block is :tax_table(_))
}

// True if the lines read as the blocks do, with the summary as a table or as a stack.
spec fn reads_as(lines: [Line], blocks: [Block], columns: Columns) -> Bool {
  as_table = ink_on(lines) == ink_of(blocks, Paper { columns, has_table: true })
  as_stack = ink_on(lines) == ink_of(blocks, Paper { columns, has_table: false })
  match count_summaries(blocks) {
    0 => as_table and as_stack
    1 => as_table or as_stack
    else => true
  }
}

// Amounts are aligned in one column, with a margin to its right for the tax codes. It fails if the
// paper can't hold the widest amount and that margin, since words can be wrapped and amounts can't.
pub fn lay_out(blocks: [Block], columns: Columns) -> List<Line> fails Problem {
  claim if succeeds {
    every line in result { is_printable(line, columns) }
  }

  claim if succeeds { amounts_on(result) == amounts_of(blocks) }
  claim if succeeds { reads_as(result, blocks, columns) }
  claim if all_fit(amounts_of(blocks), columns - 3) { succeeds }
  claim succeeds == all_fit(amounts_of(blocks), columns - margin_of(blocks))
  claim if fails problem {
    problem is :too_narrow(needed) and is_widest(needed - margin_of(blocks), amounts_of(blocks))
  }

  needed = columns_needed(blocks)
  if needed > columns { fail :too_narrow(needed) }

  edge = columns - margin_of(blocks)
  var page = Page.new(columns)
  for at, block in blocks {
    invariant reads_as(page.lines, blocks[..at], columns)

    block.print(edit page, edge)
  }

  page.into_lines()
}

fn margin_of(blocks: [Block]) -> Int {
  claim 0 <= result <= 3 and every block in blocks { block.margin() <= result }

  blocks.map(block => block.margin()).max() else 0
}

fn columns_needed(blocks: [Block]) -> Int {
  claim is_widest(result - margin_of(blocks), amounts_of(blocks))
  claim every block in blocks { all_fit(block.amounts(), result - margin_of(blocks)) }

  (blocks.map(block => block.widest_amount()).max() else 0) + margin_of(blocks)
}

spec fn is_widest(width: Int, amounts: [Amount]) -> Bool {
  width >= 0 and all_fit(amounts, width) and (width == 0 or not all_fit(amounts, width - 1))
}

fn Block.widest_amount(self) -> Int {
  claim is_widest(result, @amounts())

  match self {
    :title(_) | :centered(_) | :left(_) | :heading(_) | :rule => 0
    :entry(entry) => widest(entry.amounts())
    :tax_table(rows) => widest(rows.flat_map(row => row.amounts()))
  }
}

fn widest(amounts: [Amount]) -> Int {
  claim is_widest(result, amounts)

  var width = 0
  for amount in amounts { width = max(width, Span.amount(amount).width) }
  width
}

fn Block.print(self, edit page: Page, edge: Int) {
  proved require all_fit(@amounts(), edge) and edge + @margin() <= page.columns
  claim amounts_on(page.lines) == amounts_on(old page.lines) + @amounts()
  claim page.columns == old page.columns
  claim any has_table: Bool {
    ink_on(page.lines) == ink_on(old page.lines) + @ink(Paper { columns: page.columns, has_table })
  }

  match self {
    :title(text) => {
      is_wide = wrap(text, page.columns / 2).size == 1
      print_centered(edit page, text, if is_wide { :wide } else { :bold })
    }
    :centered(text) => print_centered(edit page, text, :plain)
    :left(text) => page.print_all(wrap(text, page.columns), :plain)
    :heading(text) => page.print_all(wrap(text, page.columns), :bold)
    :rule => page.print(Span.rule(page.columns), :plain)
    :entry(entry) => entry.print(edit page, edge)
    :tax_table(rows) => print_tax_table(edit page, rows, edge)
  }
}

fn print_centered(edit page: Page, text: Str, style: Style) {
  claim amounts_on(page.lines) == amounts_on(old page.lines) and page.columns == old page.columns
  claim ink_on(page.lines) == ink_on(old page.lines) + ink(text)

  width = if style is :wide { page.columns / 2 } else { page.columns }
  rows = wrap(text, width)
  for at, row in rows {
    invariant ink_on(page.lines) == ink_on(old page.lines) + ink_in(rows[..at])

    page.print(
      if row.text.is_empty() { row } else { row.moved_right((width - row.width) / 2) },
      style,
    )
  }
}

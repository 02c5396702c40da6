// Lays out a label with an amount at its right, on one line if that fits and otherwise stacked.
import ./amount { Amount, written }
import ./ink { ink }
import ./page { Page, Style, amounts_on, ink_on }
import ./span { Span, amounts_in, ink_in, width_of }
import ./wrap { wrap }

const indent = 2

// How an item's amount came about, as in `2 x` and 3.10.
pub data Detail { quantity: Text, unit_price: Amount }

// A `nested` entry belongs to the one above it, and is indented. A `prominent` one is printed
// double-width if it fits on one line that way, and otherwise bold.
pub type Rank = ordinary | nested | prominent

pub data Entry {
  label: Text,
  detail: Detail? = none,
  amount: Amount,
  // A tax code, which goes in the margin to the right of the amount.
  mark: Char? = none,
  rank: Rank = :ordinary,
}

pub fn Entry.amounts(self) -> List<Amount> {
  if @detail is some(detail) { [detail.unit_price, @amount] } else { [@amount] }
}

// What the entry reads as, whether it takes one line or several.
pub spec fn Entry.ink(self) -> [Int] {
  ink(@label) + @detail_ink() + ink(written(@amount)) + @mark_ink()
}

spec fn Entry.detail_ink(self) -> [Int] {
  if @detail is some(detail) { ink(detail.quantity) + ink(written(detail.unit_price)) } else { [] }
}

spec fn Entry.mark_ink(self) -> [Int] {
  if @mark is some(mark) { ink(utf8_of(Int(mark))) } else { [] }
}

// The columns that the mark needs, with the space before it.
pub fn Entry.margin(self) -> Int {
  claim 0 <= result <= 3

  if @mark is some(mark) { 1 + Span.character(mark).width } else { 0 }
}

pub spec fn all_fit(amounts: [Amount], width: Int) -> Bool {
  every amount in amounts { width_of(written(amount)) <= width }
}

// Prints the entry so that its amount ends at the column `edge`.
pub fn Entry.print(self, edit page: Page, edge: Int) {
  proved require all_fit(@amounts(), edge) and edge + @margin() <= page.columns
  claim amounts_on(page.lines) == amounts_on(old page.lines) + @amounts()
  claim page.columns == old page.columns
  claim ink_on(page.lines) == ink_on(old page.lines) + @ink()

  amount = Span.amount(@amount)
  rows = @rows(page.columns, edge - amount.width - 1)
  if @rank is :prominent and @mark is none and rows is [row] {
    if row.width + amount.width < edge / 2 {
      page.print(row.then(edge / 2 - row.width - amount.width, amount), :wide)
      return
    }
  }

  style: Style = if @rank is :prominent { :bold } else { :plain }
  last = rows[rows.size - 1]
  gap = edge - last.width - amount.width
  page.print_all(if gap >= 1 { rows[..rows.size - 1] } else { rows }, style)
  line = if gap >= 1 { last.then(gap, amount) } else { amount.moved_right(edge - amount.width) }
  page.print(if @mark is some(mark) { line.then(1, Span.character(mark)) } else { line }, style)
}

// The label and the detail. They share a row if that takes no more than `room` columns.
fn Entry.rows(self, columns: Int, room: Int) -> List<Span> {
  require columns >= 4
  proved require all_fit(@amounts(), columns)
  claim result.size >= 1 and every row in result { row.width <= columns }
  claim amounts_in(result) + [@amount] == @amounts()
  claim ink_in(result) == ink(@label) + @detail_ink()

  label = if @rank is :nested { indented(@label, columns) } else { wrap(@label, columns) }

  // Without this step, the search for the claim about amounts only just finishes.
  prove amounts_in(label) == []
  detail = @detail else return label
  price = Span.amount(detail.unit_price)
  both = Span.words(detail.quantity).then(1, price)
  if label is [name] and name.width + indent + both.width <= min(room, columns) {
    return [name.then(indent, both)]
  }

  if indent + both.width <= columns { return label + [both.moved_right(indent)] }
  price_row = price.moved_right(min(indent, columns - price.width))
  label + indented(detail.quantity, columns) + [price_row]
}

fn indented(text: Str, columns: Int) -> List<Span> {
  require columns >= 4
  claim result.size >= 1 and every row in result { row.width <= columns and row.amounts == [] }
  claim amounts_in(result) == [] and ink_in(result) == ink(text)

  wrap(text, columns - indent).map(row => row.moved_right(indent))
}

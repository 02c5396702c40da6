// Ways to read what's printed, for the tests of the library's calls.
import ../receipt { gift_lines, lines }
import ../src/page { Columns, Line }
import ../src/sale { Sale }
import ../src/samples { item, sale_of }

pub fn paper(printed: [Line]) -> Text {
  printed
    .map(line => if line.style is :plain { line.text } else { "{line.text} <{line.style}>" })
    .join("\n")
}

pub fn is_rule(line: Line) -> Bool { line.text.starts_with("---") }

// The lines that have amounts, on wide paper and with one space for each gap.
pub fn entries(sale: Sale) -> List<Text> {
  lines(sale, 80)
    .filter(line => not line.amounts.is_empty())
    .map(line => line.text.words().list().join(" "))
}

// The lines under the last rule.
pub fn footer_of(text: Str, columns: Columns = 32) -> Text {
  printed = lines(Sale { ..sale_of([]), footer: [text] }, columns)
  paper(printed.split_where(is_rule).last() else never)
}

// The same lines, without the spaces that center them.
pub fn footer_rows(text: Str, columns: Columns) -> List<Text> {
  footer_of(text, columns).lines().map(row => copy row.trim())
}

// How a gift copy lists one piece that has this name.
pub fn gift_entry(name: Str) -> Text { paper(gift_lines(sale_of([item(name, 25)]), 32)[1..]) }

import ./page { Columns }
import ./sale { Money }

fn row(label: Str, net: Money, tax: Money) -> TaxRow {
  TaxRow {
    label,
    net: Amount { role: :group_net, value: net },
    tax: Amount { role: :group_tax, value: tax },
    gross: Amount { role: :group_gross, value: net + tax },
  }
}

fn texts(columns: Columns) -> List<Text> {
  var page = Page.new(columns)
  print_tax_table(edit page, [row("軽 8%", 5, 0.40), row("B 10%", 100, 10)], columns)
  page.lines.map(line => line.text)
}

test "the summary is a table while a space fits between its columns" {
  expect texts(25)
    == ["Rate     Net   Tax  Gross", "軽 8%   5.00  0.40   5.40", "B 10% 100.00 10.00 110.00"]
  expect texts(29)[2] == "B 10%   100.00  10.00  110.00"
}

test "on narrower paper each amount has a line" {
  expect texts(24)[4..]
    == ["B 10%", "  Net             100.00", "  Tax              10.00", "  Gross           110.00"]
}

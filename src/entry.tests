import ./page { Columns }

const milk = Entry { label: "Whole milk", amount: Amount { role: :item, value: 1.29 }, mark: 'A' }

const eggs = Entry {
  label: "Eggs",
  detail: Detail { quantity: "12 x", unit_price: Amount { role: :unit_price, value: 0.35 } },
  amount: Amount { role: :item, value: 4.20 },
  mark: 'A',
}

fn printed(entry: Entry, columns: Columns) -> Page {
  proved require all_fit(entry.amounts(), columns - entry.margin())

  var page = Page.new(columns)
  entry.print(edit page, columns - entry.margin())
  page
}

fn texts(entry: Entry, columns: Columns) -> List<Text> {
  proved require all_fit(entry.amounts(), columns - entry.margin())

  printed(entry, columns).lines.map(line => line.text)
}

test "an entry takes one line while a space fits before its amount" {
  expect texts(milk, 20) == ["Whole milk    1.29 A"]
  expect texts(milk, 17) == ["Whole milk 1.29 A"]
  expect texts(milk, 16) == ["Whole milk", "          1.29 A"]
  expect texts(milk, 6) == ["Whole", "milk", "1.29 A"]
}

test "the amount joins the last row of a wrapped label" {
  tea = Entry { ..milk, label: "宇治抹茶入り玄米茶", mark: '軽' }
  expect texts(tea, 14) == ["宇治抹茶入り玄", "米茶   1.29 軽"]
}

test "a detail moves under the label when the line is too short" {
  expect texts(eggs, 22) == ["Eggs  12 x 0.35 4.20 A"]
  expect texts(eggs, 21) == ["Eggs", "  12 x 0.35    4.20 A"]
  expect texts(eggs, 11) == ["Eggs", "  12 x 0.35", "     4.20 A"]
  expect texts(eggs, 10) == ["Eggs", "  12 x", "  0.35", "    4.20 A"]
}

test "each row of a nested label is indented" {
  expect texts(Entry { ..milk, rank: :nested }, 11) == ["  Whole", "  milk", "     1.29 A"]
}

test "a prominent entry is double-width if that fits, and otherwise bold" {
  total = Entry { label: "TOTAL", amount: Amount { role: :total, value: 9.99 }, rank: :prominent }
  expect printed(total, 20).lines.map(line => (line.text, line.style)) == [("TOTAL 9.99", :wide)]
  expect texts(total, 19) == ["TOTAL          9.99"]
  expect printed(total, 19).lines[0].style == :bold
}

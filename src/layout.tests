fn styled(blocks: [Block], columns: Columns) -> List<(Style, Text)> {
  lay_out(blocks, columns).map(line => (line.style, line.text))
}

test "a title is double-width if it fits on one line that way, and otherwise bold" {
  expect styled([:title("Corner Shop")], 27) == [(:wide, " Corner Shop")]
  expect styled([:title("Corner Shop")], 21) == [(:bold, "     Corner Shop")]
  expect styled([:title("茶屋")], 7) == [(:bold, " 茶屋")]
}

test "centered text wraps, and a rule runs across the paper" {
  expect styled([:centered("See you again"), :centered(""), :rule], 9)
    == [(:plain, " See you"), (:plain, "  again"), (:plain, ""), (:plain, "---------")]
}

const tea_and_cash: List<Block> = [
  :entry(Entry { label: "Tea", amount: Amount { role: :item, value: 4.80 }, mark: '軽' }),
  :entry(Entry { label: "Cash", amount: Amount { role: :payment, value: 100 } }),
]

test "amounts line up, whether or not they have a tax code" {
  expect styled(tea_and_cash, 16) == [(:plain, "Tea      4.80 軽"), (:plain, "Cash   100.00")]
}

test "paper that can't hold an amount is refused, with the width that would do" {
  expect lay_out(tea_and_cash, each(4, 8)) fails :too_narrow(9)
  expect lay_out(tea_and_cash, 9) succeeds
}

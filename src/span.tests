test "spans are joined with a gap, and keep their amounts" {
  saving = Amount { role: :item_discount, value: -0.05 }
  joined = Span.words("緑茶").then(3, Span.amount(saving)).then(1, Span.character('A'))
  expect joined.text == "緑茶   -0.05 A" and joined.width == 14 and joined.amounts == [saving]
}

test "a character that a printer would act on becomes a space" {
  expect Span.words("a\u{1b}\nb").text == "a  b"
}

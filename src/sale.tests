fn label_at(rate: Percent) -> Text { TaxGroup { code: 'A', rate }.label() }

test label_at {
  0     => "A 0%"
  0.001 => "A 0.001%"
  7.5   => "A 7.5%"
  8.875 => "A 8.875%"
  10    => "A 10%"
  100   => "A 100%"
}

// The claim about a receipt's words takes this label as it comes.
test "a group's label shows its code and its exact rate" (group: TaxGroup) {
  label = group.label()
  rate = label.strip_prefix("{group.code} ")?.strip_suffix("%") else panic("it has no code or no %")
  (whole, fraction) = rate.cut('.')
  expect "{whole}{(fraction else "").pad_end(3, '0')}".to_int() == group.rate.units
}

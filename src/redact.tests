import ./sale { Price }

test hide_prices {
  "Gift card 25.00"         => "Gift card ***"
  "Was 1,299.00, now 9,99." => "Was ***, now ***."
  "5.00,6.00"               => "***"
  "SAVE12.50NOW"            => "SAVE***NOW"
  "$25 or 25 € or $.99"     => "$*** or *** € or $***"
  "Voucher 50 EUR"          => "Voucher *** EUR"
  "商品券１，０００円分"    => "商品券***円分"
  "Card 25.\u{ad}00"        => "Card ***"
  "25.00 large"             => "*** large"
  "T-shirt 19.99 M"         => "T-shirt *** M"
  "Steak 12.99 kg"          => "Steak *** kg"
  "Rioja 2019 0.75 l"       => "Rioja 2019 *** l"
  "Cola 1.50L"              => "Cola ***L"
  "Milk 3.25% fat"          => "Milk ***% fat"
}

test "numbers that aren't prices stay" {
  text = each(
    "Rioja 2019 0.750 l",
    "Cola 1.5L",
    "Milk 3.5% fat",
    "Socks, size 10",
    "No.12 brush",
    "牛乳，12本",
    "06.01.27 14:05 #4711",
    "",
  )

  expect hide_prices(text) == text
}

test "any amount is hidden when it's written as a receipt writes it" (price: Price) {
  expect hide_prices("Card {price} only") == "Card *** only"
}

# Notes

## Rules that always hold
1. No line is wider than the paper.
2. An amount is never cut, split or parted from its minus sign. If the paper can't hold one, nothing is printed.
3. With their signs, the printed amounts add up to the printed total to the cent, and so do the tax summary and the payments.
4. Each tax group bears its fair share of a basket discount, and no discount takes off more than its own goods cost, in an item, a group or a basket.
5. A gift copy contains none of the sale's amounts, and is the same whatever is returned or refunded.
6. No letter of a name is lost, and nothing in a name can send the printer a command. Hiding a price removes no apostrophe, no-break space or magnitude such as 万 that isn't part of a number.
7. Returning all of a sale's items, with its basket discounts, gives back exactly what was charged: the same total, and the same net, tax and gross in every group, with the opposite sign.
8. A discount on what's bought never changes what a return is worth, nor the reverse.
9. No basket discount takes a cent off a marked item, which is one that the checkout leaves out of basket discounts.
10. An amount in a text stays on one line with the minus and currency signs that are joined to it, if they fit on one.

## Other rules
- Each sale says whether its prices include tax.
- The currency has cents, and is written as 1234.50 with no symbol. Zero is never -0.00. The library's own few words are English.
- Paper has 1,000 columns at most, so that a width that was never set stops the call and doesn't fill the memory.
- A character is as wide as Unicode says for a terminal. A line may overrun in a font that draws ×, ° or a Greek letter double-width, or gives a column to a sign such as U+0600.
- No figure passed in is negative. Returned goods are worked out as a sale of their own, with their own basket discounts, and then each amount but the unit price changes sign.
- Halves of a cent round away from zero. A weighed item is rounded once, and tax once for each group, on what's bought less what's returned, after all discounts.
- Discounts apply in the order given, an item's before the basket's. A percentage is taken of what's left, which for the basket is what's left of the unmarked items. A fixed amount comes off in full.
- A fixed amount off the basket that's more than what's left of the unmarked items is refused with `basket_below_zero`. So a voucher of 5.00 on a pen of 3.00 and a marked gift card isn't cut down to 3.00.
- Each list of basket discounts is added together, and spread over its own goods in proportion to what each group's unmarked items cost after their own discounts. Spare cents go to the largest remainders, and in a tie to the earlier group.
- An item is unmarked unless the checkout marks it. A marked item keeps its own discounts, prints with no sign of the mark, and counts in the subtotal, the total and its group's row. The mark means the same on a returned item, for the returns' basket discounts.
- Returned items follow the bought ones and are laid out like them, under "RETURNED", which is bold, at the left edge, and wraps. Their basket discounts follow the others, and refunds follow the payments, as negative amounts.
- The subtotal covers bought and returned items, and is printed only if a basket discount of either list, or added tax, follows it. The summary has a row for each group with a bought or returned item, even a row of zeros, and for no other.
- The total, less the payments, plus the refunds, prints as "Still due" if it's above zero. Below zero it prints without its sign, as "Refund due" if the total is negative, and otherwise as "Change", whatever the kind of payment.
- Returns are refused for the same causes as purchases. If the bought and the returned goods both have a problem, that of the bought ones is named.
- The bought goods, the returned goods, the payments and the refunds each have to fit in 64 bits, even if another would cancel them. So does what's left to settle. Added tax counts toward each side's 64 bits, so goods that are too large as a sale of their own are too large in an exchange.
- An item takes one line if its name, quantity and amount fit. Otherwise the name wraps, and the quantity goes under it. The amount joins the last of those lines if it fits there.
- The shop's name and the total are double-width if they fit on one line that way, and otherwise bold. The tax summary is a table if that fits, and otherwise has a line for each amount.
- Text wraps at spaces, between a hyphen and a letter, and next to a double-width character, but keeps brackets, punctuation and currency signs with their text. A longer word is cut, though not inside a number that would fit on a line after any indent.
- An amount in a text may have its minus sign and its currency on either side. The currency is a sign, as in "-US$5.00", or a name in src/currency.stet, and may touch the number or be joined by a no-break space or a dash. ▲ is a minus sign too. Text still wraps at an ordinary space, but not inside the "-R$" of "-R$ 5,00".
- Any other word may be a currency, and so stays with a number as far as both fit, if a no-break space joins them, as in "500 Ft", or it stands between a minus sign and the number, as in "-R5.00".
- A sign between two numbers, with no ordinary space, stays with both if they fit on a line. If they don't, it goes with the later one, unless it's a currency and that number has another after it, as in "5円10円". A dash alone is then a minus sign only as in "4711-5.00", where just the later number has a point or a comma.
- The name of an item, a discount, a payment or a refund prints without the line feeds at its end, or anything there that prints as a space, such as a carriage return.
- Any other line feed begins a new line, even at the end of the shop's name, a header or a footer. Other control characters and marks of text direction print as a space, as does a run of spaces. Soft hyphens and emoji selectors are dropped.
- A tax code is one visible character, and no two groups share one.
- A gift copy has the shop, the header, each bought item's quantity and name, and `gift_footer` in place of `footer`. It doesn't check the sale's figures. Counts and weights aren't amounts, and stay.
- On a gift copy, a number in any text prints as *** if it's next to a currency's sign or one of the names in src/currency.stet, has a dash for its cents as in "25,-", or has just two digits after a point or a comma and isn't a date such as 06.01.27, with a day of 1 to 31 and a month of 1 to 12. All of the number is hidden, as in 1'299.00, 1 299,00 and 1万5000円, so "Phone 15 799.00" loses its 15 too. Zero-width characters inside it make no difference, unless they print as a space.
- A number is also next to a currency if just one hyphen or minus sign stands between them, on either side, as in "25-Euro-Gutschein" and "€−25". An en dash counts as one, and a space may stand on the currency's side of it, as in "EUR -25" and "25- €".
- When a number is hidden, so are the numbers that a colon, an apostrophe or a raised dot joins to it, along with that sign, as in "199:50 kr", "19'99 €" and "£19·99". The sign needs a digit on each side.
- A date stays after a row of dots, with all of the dots. There it may also be written as 06/02/27, 06-02-27, "06. 02. 2027" or "06 Feb", with an English month that has its capital, so "......15 février" and "......12月31日" lose their first number. Before any other number, the last dot reads as a decimal point, so "Card......25" prints as "Card.....***", and a time there is hidden too.
- Hiding goes by a number's look alone, since hiding just the sale's amounts would give them away. So "Gift card 25" and the date-like 3.19.99 stay, as do "0.750 l" and "75 cl". "Rioja 0.75 l" prints as "Rioja *** l", and a time written as 14.05 or a phone number such as 01.23.45.67.89 is hidden too, even in the header.

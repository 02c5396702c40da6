# Notes

## Rules that always hold
1. No line is wider than the paper.
2. An amount is never cut, split or parted from its minus sign. If the paper can't hold one, nothing is printed.
3. With their signs, the printed amounts add up to the printed total to the cent, and so do the tax summary and the payments.
4. Each tax group bears its fair share of a basket discount, and no discount takes off more than its own goods cost, in an item, a group or a basket.
5. A gift copy contains none of the sale's amounts, and is the same whatever is returned or refunded.
6. No letter of a name is lost, and nothing in a name can send the printer a command. Hiding a price removes no apostrophe, no-break space or magnitude such as 万 that isn't part of a number.
7. Returning all of a sale's items, with its basket discounts, gives back exactly what was charged: the same total, and the same net, tax and gross in every group, with the opposite sign.
8. A discount on what's bought never changes what a return is worth, nor the reverse.
9. No basket discount takes a cent off a marked item, which is one that the checkout leaves out of basket discounts.
10. An amount in a text stays on one line with the minus and currency signs that are joined to it, if they fit on one.

## Other rules
README.md gives the rules that a user needs first, including those for marked items and gift copies. These are the rest.

### Money
- Halves of a cent round away from zero. A weighed item is rounded once.
- An item's discounts apply before the basket's, and each list applies in the order given.
- Each list of basket discounts is added together before it's spread over the tax groups. Spare cents go to the largest remainders, and in a tie to the earlier group.
- Returned goods are worked out as a sale of their own, and are refused for the same causes as purchases. If both have a problem, that of the purchases is named.
- The bought goods, the returned goods, the payments, the refunds and what's left to settle each have to fit in 64 bits, even if another would cancel them. Added tax counts toward each side's 64 bits, so goods that are too large as a sale of their own are too large in an exchange.

### Layout
- Returned items follow the bought ones and are laid out like them, under "RETURNED", which is bold, at the left edge, and wraps. Their basket discounts follow the others, and refunds follow the payments, as negative amounts.
- The subtotal covers bought and returned items, and is printed only if a basket discount of either list, or added tax, follows it. The summary has a row for each group with a bought or returned item, even a row of zeros, and for no other.
- The total, less the payments, plus the refunds, prints as "Still due" if it's above zero. Below zero it prints without its sign, as "Refund due" if the total is negative, and otherwise as "Change".
- An item takes one line if its name, quantity and amount fit. Otherwise the name wraps, and the quantity goes under it. The amount joins the last of those lines if it fits there.
- The shop's name and the total are double-width if they fit on one line that way, and otherwise bold. The tax summary is a table if that fits, and otherwise has a line for each amount.

### Text
- Control characters other than line feeds print as a space, as does a run of spaces. Soft hyphens and emoji selectors are dropped.
- Text wraps at spaces, between a hyphen and a letter, and next to a double-width character, but keeps brackets, punctuation and currency signs with their text. A longer word is cut, though not inside a number that would fit on a line after any indent.
- An amount in a text may have its minus sign, which can be ▲, and its currency on either side. A currency is a sign or a name in src/currency.stet, and may touch the number or be joined by a no-break space or a dash. Any other word stays with the number as far as both fit, if a no-break space joins them, as in "500 Ft", or it follows the minus sign, as in "-R5.00". The "-R$" of "-R$ 5,00" stays whole, though the line may end after it.
- A sign between two numbers, with no ordinary space, stays with both if they fit on a line. If they don't, it goes with the later one, unless it's a currency and that number has another after it, as in "5円10円". A dash alone is then a minus sign only as in "4711-5.00", where just the later number has a point or a comma.
- In hiding a price, a date has a day of 1 to 31 and a month of 1 to 12, and a zero-width character makes no difference unless it prints as a space. The hyphen or minus sign between a number and its currency may be an en dash, may be on either side, and may have a space on the currency's side, as in "€−25", "EUR -25" and "25- €". A colon, an apostrophe or a raised dot joins two numbers only with a digit on each side, and is hidden along with them.

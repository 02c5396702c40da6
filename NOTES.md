# Notes

## Open questions about the spec
- **Do prices include tax?** The spec doesn't say, so each sale says which.
- **Can a sale hold a return?** Taken as no: a price is never negative.
- **Which currency and language?** Taken as one with cents, written as 1234.50 with no symbol. The library's own few words are English.
- **Is a price inside a name one of "the sale's amounts"?** Taken as yes, so a gift copy hides it. A bare number, as in "Gift card 25", can't be told from a size, and stays, as does a price that reads as a date, such as 3.19.99. To rule out every leak, the gift copy would have to hide all digits in names, sizes too, or the checkout would have to pass a second name for it. Counts and weights aren't taken to be amounts, and stay.
- **Should a gift copy hide a measure that has two decimals?** Taken as yes, so "Rioja 0.75 l" prints as "Rioja *** l". It can't be told from "Steak 12.99 kg" by its look, and hiding only the numbers that match the sale's amounts would give those away. "0.750 l" and "75 cl" stay. A time written as 14.05 and a phone number such as 01.23.45.67.89 are hidden too, even in the header.
- **How wide can paper be?** Taken as 1,000 columns at most, so that a width that was never set stops the call and doesn't fill the memory.
- **How wide does the printer draw each character?** Taken as Unicode says for a terminal. A Japanese or Chinese font may draw ×, ° or a Greek letter double-width, and some fonts give a column to signs such as U+0600 that count as none here. Such a line would overrun. The alternative is for the checkout to pass its printer's widths.

## Rules that always hold
1. No line is wider than the paper.
2. An amount is never cut or split. If the paper can't hold one, nothing is printed.
3. The printed amounts add up to the printed total to the cent, and so do the tax summary and the payments.
4. Each tax group bears its fair share of a basket discount, and no discount takes a price, a group or the total below zero.
5. A gift copy contains none of the sale's amounts.
6. No letter of a name is lost, and nothing in a name can send the printer a command.

## Other rules
- Halves of a cent round up. A weighed item is rounded once, and tax once for each group.
- Discounts apply in the order given, an item's before the basket's. A percentage is taken of what's left.
- The basket's discounts are added together, and spread in proportion to what each group's items cost after their own discounts. Spare cents go to the largest remainders, and in a tie to the earlier group.
- There's a subtotal only if a basket discount or added tax follows it. The summary leaves out groups that have no items.
- Paying too much prints "Change", whatever the kind of payment. Paying too little, or nothing, prints "Still due".
- An item takes one line if its name, quantity and amount fit. Otherwise the name wraps, and the quantity goes under it. The amount joins the last of those lines if it fits there.
- The shop's name and the total are double-width if they fit on one line that way, and otherwise bold. The tax summary is a table if that fits, and otherwise has a line for each amount.
- Text wraps at spaces, between a hyphen and a letter, and next to a double-width character, but keeps brackets, punctuation and currency signs with their text. A longer word is cut, though not inside a number that would fit on a line after any indent. A number keeps its minus and currency signs if they fit too.
- A line feed in any text begins a new line. Other control characters and marks of text direction print as a space, as does a run of spaces. Soft hyphens and emoji selectors are dropped.
- A tax code is one visible character, and no two groups share one.
- A gift copy has the shop, the header, each item's quantity and name, and `gift_footer` in place of `footer`. It doesn't check the sale's figures.
- On a gift copy, a number in any text prints as *** if it's next to a currency's sign or one of the names in src/currency.stet, has a dash for its cents as in "25,-", or has just two digits after a point or a comma and isn't a date such as 06.01.27, with a day of 1 to 31 and a month of 1 to 12. All of the number is hidden, as in 1'299.00, 1 299,00 and 1万5000円, so "Phone 15 799.00" loses its 15 too. Zero-width characters inside it make no difference, unless they print as a space.

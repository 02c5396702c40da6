# Reviews

## 2027-01-07, of d3aba5c
Four bugs were found, all in text that the checkout writes. None was found in the amounts that the library works out.

### What was tried
All of it went through the C interface of a release build.
- 150,000 random sales and exchanges against a separate model in exact fractions, with marks, ties, both kinds of tax and sums near 64 bits. Every amount, refusal and least width agreed.
- 120,000 receipts and gift copies of odd text on 4 to 23 columns, none of which stopped a call. The width of each character of Unicode 14 against the C library's, which differs only for rare signs. About 200 ways to write a price or a date.
- 200,000 items, discounts or payments, 20,000 tax groups, and names of 80,000 characters. The slowest call took 6 s.
- Bad arguments, empty sales, four threads at once, small stacks, memory over 160,000 calls, and README.md's commands.

### Bugs, worst first
1. **A gift copy shows a price that's joined to its currency by a hyphen.**
   - Input: the gift copy of one item at 25.00, named `25-Euro-Gutschein`. That's the standard German spelling.
   - Right: `1 x ***-Euro-Gutschein`. SPEC.md allows none of the sale's amounts on a gift copy, and NOTES.md hides a number next to a listed currency. `25 Euro Gutschein` and `Gutschein EUR-25` are both hidden.
   - Got: `1 x 25-Euro-Gutschein`. The price also stays in `25-€-Gutschein` and `25-dollar gift card`, in `Card €−25` with a true minus sign (U+2212), and in `Karta 500 Kč` if the č is written as c and U+030C.
2. **An amount in a text is parted from its minus sign if its currency begins with a letter.**
   - Input: the footer `Your loyalty balance is now -US$5.00`, on 32 columns.
   - Right: `-US$5.00` whole on the second line, as happens with `-$5.00`. See rule 2 in NOTES.md, and its "A number keeps its minus and currency signs if they fit too".
   - Got: `Your loyalty balance is now -` and then `US$5.00`, so a debt reads as a credit. It's the same in a discount's name, with `-HK$5.00`, and with `-R$ 5,00` and `-CHF 5.00` written with no-break spaces.
3. **A gift copy hides a date that follows a row of dots.**
   - Input: the header `Date......07.01.2027`, and the gift footer `Return by......06.02.27`.
   - Right: both unchanged, since NOTES.md says that a date stays. Whoever gets the gift needs them to exchange it.
   - Got: `Date.....***` and `Return by.....***`.
4. **After a row of dots, an amount is parted from a currency sign that a no-break space joins to it, or from a minus sign after it.**
   - Input: on 32 columns, the footer `Guthaben...............1 299,00 €`, with 15 dots and both spaces no-break, as README.md advises.
   - Right: `1 299,00 €` whole on the second line, as happens with `1 299,00€` after 16 dots. README.md says that it's kept on one line if it fits there.
   - Got: `Guthaben...............1 299,00 ` and then `€` alone. Likewise `Guthaben...................12,50-`, with 19 dots, leaves its minus sign alone on the next line.

### For the owner to decide
These follow the written rules, or no rule covers them, but they could hurt a user. Each was tried.
- **Returning part of a sale.** A receipt doesn't give each item's share of a basket discount, and README.md doesn't say that the checkout has to work it out. Two items of 10.00 with a voucher of 5.00 cost 15.00. Returning one with that voucher gives back 5.00, and not 7.50.
- **A return can be a cent off.** Three items of 9.95 with 10% off cost 26.86, and returning them one at a time gives back 26.85. With 10% added tax, goods that were sold for 11.06 count for 11.05 in an exchange for an item of 20.04.
- **A voucher that's more than the unmarked items refuses the sale.** This is the open question in NOTES.md. If it's passed as a payment, as README.md suggests, whatever is over the total prints as "Change": 47.00 for a card of 50.00 on a pen of 3.00.
- **A gift copy keeps other prices that a reader would know at once.** Besides README.md's `Gift card 25`, `25.0`, `99p`, `19⁹⁹` and `3.19.99`, these stay: `25 (€)`, `(EUR) 25`, `Fr. 25`, `25 pounds`, `25 US dollars`, `5000 Ft`, `500/-`, `5만 원`, and the 25 of `25-50 €`.
- **A gift copy hides numbers that aren't prices,** as in `Rioja *** l`, `iPhone *** €***` for `iPhone 15 €799`, `Euro *** shirt` for `Euro 2028 shirt`, and a time written as 14.05.
- **An amount in a text wraps at an ordinary space.** `Your balance is exactly now 1 299,00 €` on 32 columns has `299,00 €` as its second line.
- **A small stack stops the call.** The sample sales abort on a thread with 72 KB of stack, and print with 80 KB. `stet release` asks for about 1 MB, and README.md doesn't mention it.

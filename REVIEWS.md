# Reviews

## 2027-01-07, of d3aba5c
Four bugs were found, all in text that the checkout writes. None was found in the amounts that the library works out.

### What was tried
All of it went through the C interface of a release build.
- 150,000 random sales and exchanges against a separate model in exact fractions, with marks, ties, both kinds of tax and sums near 64 bits. Every amount, refusal and least width agreed.
- 120,000 receipts and gift copies of odd text on 4 to 23 columns, none of which stopped a call. The width of each character of Unicode 14 against the C library's, which differs only for rare signs. About 200 ways to write a price or a date.
- 200,000 items, discounts or payments, 20,000 tax groups, and names of 80,000 characters. The slowest call took 6 s.
- Bad arguments, empty sales, four threads at once, small stacks, memory over 160,000 calls, and README.md's commands.

### Bugs, worst first
1. **A gift copy shows a price that's joined to its currency by a hyphen.**
   - Input: the gift copy of one item at 25.00, named `25-Euro-Gutschein`. That's the standard German spelling.
   - Right: `1 x ***-Euro-Gutschein`. SPEC.md allows none of the sale's amounts on a gift copy, and NOTES.md hides a number next to a listed currency. `25 Euro Gutschein` and `Gutschein EUR-25` are both hidden.
   - Got: `1 x 25-Euro-Gutschein`. The price also stays in `25-€-Gutschein` and `25-dollar gift card`, in `Card €−25` with a true minus sign (U+2212), and in `Karta 500 Kč` if the č is written as c and U+030C.
2. **An amount in a text is parted from its minus sign if its currency begins with a letter.**
   - Input: the footer `Your loyalty balance is now -US$5.00`, on 32 columns.
   - Right: `-US$5.00` whole on the second line, as happens with `-$5.00`. See rule 2 in NOTES.md, and its "A number keeps its minus and currency signs if they fit too".
   - Got: `Your loyalty balance is now -` and then `US$5.00`, so a debt reads as a credit. It's the same in a discount's name, with `-HK$5.00`, and with `-R$ 5,00` and `-CHF 5.00` written with no-break spaces.
3. **A gift copy hides a date that follows a row of dots.**
   - Input: the header `Date......07.01.2027`, and the gift footer `Return by......06.02.27`.
   - Right: both unchanged, since NOTES.md says that a date stays. Whoever gets the gift needs them to exchange it.
   - Got: `Date.....***` and `Return by.....***`.
4. **After a row of dots, an amount is parted from a currency sign that a no-break space joins to it, or from a minus sign after it.**
   - Input: on 32 columns, the footer `Guthaben...............1 299,00 €`, with 15 dots and both spaces no-break, as README.md advises.
   - Right: `1 299,00 €` whole on the second line, as happens with `1 299,00€` after 16 dots. README.md says that it's kept on one line if it fits there.
   - Got: `Guthaben...............1 299,00 ` and then `€` alone. Likewise `Guthaben...................12,50-`, with 19 dots, leaves its minus sign alone on the next line.

### For the owner to decide
These follow the written rules, or no rule covers them, but they could hurt a user. Each was tried.
- **Returning part of a sale.** A receipt doesn't give each item's share of a basket discount, and README.md doesn't say that the checkout has to work it out. Two items of 10.00 with a voucher of 5.00 cost 15.00. Returning one with that voucher gives back 5.00, and not 7.50.
- **A return can be a cent off.** Three items of 9.95 with 10% off cost 26.86, and returning them one at a time gives back 26.85. With 10% added tax, goods that were sold for 11.06 count for 11.05 in an exchange for an item of 20.04.
- **A voucher that's more than the unmarked items refuses the sale.** This is the open question in NOTES.md. If it's passed as a payment, as README.md suggests, whatever is over the total prints as "Change": 47.00 for a card of 50.00 on a pen of 3.00.
- **A gift copy keeps other prices that a reader would know at once.** Besides README.md's `Gift card 25`, `25.0`, `99p`, `19⁹⁹` and `3.19.99`, these stay: `25 (€)`, `(EUR) 25`, `Fr. 25`, `25 pounds`, `25 US dollars`, `5000 Ft`, `500/-`, `5만 원`, and the 25 of `25-50 €`.
- **A gift copy hides numbers that aren't prices,** as in `Rioja *** l`, `iPhone *** €***` for `iPhone 15 €799`, `Euro *** shirt` for `Euro 2028 shirt`, and a time written as 14.05.
- **An amount in a text wraps at an ordinary space.** `Your balance is exactly now 1 299,00 €` on 32 columns has `299,00 €` as its second line.
- **A small stack stops the call.** The sample sales abort on a thread with 72 KB of stack, and print with 80 KB. `stet release` asks for about 1 MB, and README.md doesn't mention it.

## 2027-01-07, a second review, of 58107cb
Six more bugs were found: one in following README.md from C, and five in text that the checkout writes. None was found in the library's own amounts or their layout. The code hasn't changed since the review above, so its four bugs are still open.

### What was tried
All of it went through the C interface of a release build.
- Freeing lines in each way that README.md allows, on another thread, and after a stopped call. A second sale on one heap, heaps with a memory limit, text that's read-only or ends at the edge of a page, and the header as C99 and as C++.
- The summary's label for each of the 100,001 tax rates, and odd tax codes.
- 30,000 random sales and exchanges on 8 to 64 columns, checked for alignment, double width, -0.00, and the choice between one line and a stack. The 29,131 that fit their paper were all right.
- About 100 prices, dates and addresses as they're written in Europe and Asia, hidden or wrapped.
- 20 kinds of name, each repeated 100,000 and 400,000 times. The time grew roughly with the length, to 2.2 s at most.

### Bugs, worst first
1. **Freeing a receipt as README.md says can abort the checkout.**
   - Input: in hosts/c/checkout.c, add `receipt_drop_LineList(&lines.ok);` after the loop that prints the receipt, and run `checkout 32`.
   - Right: the lines are freed. README.md says "Free them with `receipt_drop_LineList`, or with their heap", and recommends the `receipt_try_` form "as checkout.c does". It doesn't say that the two can't be combined.
   - Got: `free(): invalid pointer`, and an abort. The toolchain's own page on C rules this call out, so the fault may be README.md's alone. `receipt_try_drop_LineList`, which README.md doesn't name, works.
2. **A gift copy hides only part of a price, and the rest gives it away.**
   - Input: the gift copy of an item at 199.50 named `Tröja 199:50 kr`, or one at 19.99 named `Camiseta 19'99 €`. Those are common Swedish and Spanish spellings.
   - Right: `1 x Tröja *** kr` and `1 x Camiseta *** €`. NOTES.md says that all of a number next to a currency is hidden, and `199:-` is.
   - Got: `1 x Tröja 199:*** kr` and `1 x Camiseta 19'*** €`. Likewise `5만 5000원` gives `5만 ***원`, `£19·99` gives `£***·99`, and `1 299,00 €` with a figure space (U+2007) keeps its 1.
3. **A gift copy shows a whole price if its dash or colon is written another way.**
   - Input: items at 25.00 named `商品券２５．－`, `Gutschein 25,− €` with a true minus sign (U+2212) or a no-break hyphen (U+2011), and `Carte cadeau EUR : 25`, with the French space before the colon.
   - Right: *** for each 25. NOTES.md hides a number that has a dash for its cents or is next to a currency, and `25,– €` and `EUR: 25` are hidden.
   - Got: each name unchanged.
4. **An amount in a text is split next to a double-width character, even at a no-break space.**
   - Input: on 32 columns, the footer `다음 방문 때 쓰실 적립금 15,000 원`, whose last space is no-break, as README.md advises. Also the footers `お客様の今年のお買い上げ合計は¥5万` and `本日のお買い上げによる値引き額▲５００円`, where ▲ is the Japanese minus sign.
   - Right: each amount whole on the second line, as happens with `15,000원`, `5万円` and `－５００円`. See rule 2 in NOTES.md, and README.md's "It's kept on one line if it fits there".
   - Got: `원` alone on the second line. The other two first lines end in `¥5`, so 50,000 yen reads as 5, and in `▲`, which leaves `５００円` without its sign.
5. **A gift copy hides a date or a number that's no price, and isn't beside a currency on the paper.**
   - Input: the headers `2027/01/07 元町店` and `2027-01-07 원주점`, which are a date and a branch, and `회원 12345`, a member's number. Also the one header `Alle Preise in EUR\n07.01.2027`, with a line feed, and `07.01.2027,14:05`.
   - Right: all unchanged, since README.md says that other numbers stay, and NOTES.md that a date does. Here 元 and 원 are letters of ordinary words. The German date stays if its line is passed as a header of its own.
   - Got: `2027/01/*** 元町店`, `2027-01-*** 원주점`, `회원 ***`, a line of just `***`, and `***:05`.
6. **An amount with Indian grouping is cut on a line that could hold its figures.** It takes very narrow paper.
   - Input: the footer `-₹1,00,000.00`, on 12 columns.
   - Right: `-` and then `₹1,00,000.00`, as happens with `-₹100,000.00` on 11. NOTES.md allows no cut inside a number that would fit on a line.
   - Got: `-₹1,00,` and then `000.00`.

### For the owner to decide
These follow the written rules, or no rule covers them, but they could hurt a user. Each was tried.
- **A heap serves only until it's freed.** If checkout.c rings up a second sale after `receipt_free_heap`, the call isn't made, and the message is `(null)`. It works if the heap is zeroed again. Also, a call that stops frees the lines of earlier calls on its heap, so a bad width for the gift copy loses the receipt. README.md says neither.
- **A name can pass for an amount or a line of the receipt.** On 32 columns, `Gift card for the season 25.00` ends in the column of amounts, with the real 25.00 just under it, so that column seems not to add up. An item named `Tea\nTOTAL 0.00` prints a line that begins `TOTAL 0.00`.
- **A wrapped name can pass for another item on a gift copy.** On 32 columns, `Sparkling mineral water pack 6 x 500 ml` prints as `1 x Sparkling mineral water pack` and then `6 x 500 ml`, with no indent.
- **A gift copy keeps prices in most Chinese, Japanese and Korean names of currencies,** as in `25美元礼品卡`, `100港元`, `5000日元`, `25ドル` and `25달러`. It also keeps `25 JP¥`, the Dutch `25,=`, and a product code such as `GIFT_25_EUR`.
- **A mark of text direction parts an amount from its minus sign,** since it prints as a space. `−$5.00` with U+200E after the minus, as a program may write it for a right-to-left language, can wrap there.
- **A tax code may look like a sign, or like nothing.** The code `-` prints `1.29 -`, which reads as a credit. The blank Braille pattern (U+2800) is taken as a visible code.

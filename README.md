# receipt
A library for a checkout program in C, which lays out a sale on narrow fixed-width paper. You pass in items, weights, discounts, tax groups and payments, and the paper's width. You get back styled lines, and keep the printer and the payment handling.

```text
     C o r n e r   S h o p
          12 Mill Lane
     2027-01-06 14:05 #4711
--------------------------------
Milk                      1.29 A
Eggs  2 x 3.10            6.20 A
Bananas  0.752 kg x 1.99  1.50 A
  Member 10%             -0.15
宇治抹茶入り玄米茶ティーバッグ
                          4.80 A
Stainless steel vacuum flask
with two cups            24.99 B
  Coupon                 -5.00
--------------------------------
Subtotal                 33.63
Spring sale              -3.00
 T O T A L           3 0 . 6 3
Cash                     35.00
Change                    4.37
--------------------------------
Rate        Net    Tax   Gross
A 7%      11.61   0.81   12.42
B 19%     15.30   2.91   18.21
All       26.91   3.72   30.63
--------------------------------
           Thank you!
```

## Build it and try it
```sh
stet release receipt.stet --lib c -o dist/c
cc -O2 -iquote dist/c hosts/c/checkout.c dist/c/receipt_rt.c dist/c/receipt_try.c \
  dist/c/libreceipt.a -pthread -o dist/checkout
dist/checkout 32          # the receipt above, on 32 columns
dist/checkout 48 --gift   # its gift copy, on 48
```
hosts/c/checkout.c is a small caller to start from, and hosts/c/sample.h shows how to fill in a sale. dist/c/receipt.h describes each type.

| Call | Gives |
|-|-|
| `receipt_total(&sale)` | What the customer has to pay, for use before you take payment |
| `receipt_lines(&sale, columns)` | The receipt |
| `receipt_gift_lines(&sale, columns)` | A gift copy, without prices |

- **Numbers.** Money is in cents. Weights and percentages are in thousandths, so 8.875% is 8875.
- **Lines.** Each has UTF-8 `text` with no zero byte after it, the `amounts` that it shows, and a `style`: plain, bold or wide, which is the printer's double width. Print each from the left edge. Free them with `receipt_drop_LineList`, or with their heap.
- **Refusals.** The first two calls give a `receipt_Problem` for a discount that's larger than the goods, a bad or unknown tax code, or a sum beyond 64 bits. `receipt_lines` also refuses paper that can't hold the widest amount and the tax codes beside it, and says how many columns would do.
- **Bad arguments** stop a call: bad UTF-8, a negative price or weight, a count under 1, a percentage outside 0 to 100, or a width outside 4 to 1,000 columns. That aborts the program, unless you call the `receipt_try_` form, as checkout.c does.

NOTES.md has the rules for rounding, wrapping and gift copies.

## What's proved
The claims are in receipt.stet. They're about the lines that a call returns, and stop short of the C binding and the printer.

For every receipt and gift copy:
- No line is wider than the paper, by Unicode's character widths, which count twice on a wide line. Your printer's font has to agree with those.
- No line holds a control character.
- Each amount that a line lists is in its text, whole, and set off by spaces.

For every receipt, to the cent:
- The items, the discounts and any added tax add up to the total, which is the one that `receipt_total` gives.
- The payments, less the change, plus what's still due, equal the total.
- In the tax summary, net plus tax is gross in each row, each column adds up to the last row, and that row's gross is the total.
- It lists just the sale's amounts, in order (src/figures.stet). An item's amount is its unit price times its quantity, and each discount is taken of what the ones before it left, both to the nearest cent.
- Each tax group that has items has a row, which taxes the group's own goods at its own rate, after its share of the basket's discounts. That share is less than a cent from its exact value, and no more than the goods.
- Apart from spaces and line breaks, it reads exactly as src/wording.stet says, on any paper. So no letter of a name is lost, and each amount follows the name and quantity, or the word such as "Change", that it belongs to. How a rate is spelled is only tested.

For every refusal:
- The problem that it names is real, so a sale that has none is printed on paper three columns wider than its widest amount. The one exception is that, with added tax, a sale of 2^62 cents or more may be called too large. That it's refused only beyond 64 bits is tested.
- A sale with too large a discount, or a bad or unknown tax code, is always refused. Any ASCII letter, digit or sign is a good code. Which other characters count as visible is only tested.
- Paper that's too narrow is refused with the least width that would do.

For every gift copy:
- It lists no amounts, and stays the same whatever the prices, discounts, taxes and payments are.
- It has the shop, the header, every item with its quantity, and the gift footer, in order. Hiding prices changes nothing in those texts but spaces, asterisks, characters that take no room, and those that numbers are written with: digits, points, commas, apostrophes, and magnitudes such as 万.

## What's only tested
The printed text of generated sales, and of one with 120 items, is compared with a plain model in tests/model.tests.
- **Hiding a price that's written into a name** or another text on a gift copy, and that other numbers stay. It goes by how the number looks, and hides any that has two decimals or a dash for them, or is next to a currency's sign or a name that src/currency.stet lists, as in "T-shirt 19.99 M", "Gift card 25,-" and "Gift card $25". So it also hides the measure in "Rioja 0.75 l". Any other number stays, as in "Gift card 25", "Gift card 25.0", "99p" and "19⁹⁹". So does a price in words, or one that reads as part of a date, such as 3.19.99.
- **Keeping an amount whole that's written into a text,** such as a footer. It's kept on one line if it fits there, but text wraps at any ordinary space, so write "1 299,00 €" with no-break spaces.
- Spaces, alignment and styles, where lines break, and the choice between one line and a stack, or a table and a stack.
- Which group bears a spare cent of a basket discount.
- That a call with good arguments returns. Sums of widths and the places where a word is cut are checked at run time, as are the arguments from C.
- Calls from C, on 7 to 80 columns and with a sale of 100,000 items. test/hosts.sh runs those.

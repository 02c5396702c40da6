# receipt
This library lays out a sale on narrow fixed-width paper, for a checkout program in C. You pass in items, weights, discounts, tax groups and payments, any returns and refunds, and the paper's width. It works out the total and the tax summary, and gives back styled lines for a receipt, or for a gift copy without prices. Your program keeps the printer and the payment handling.

```text
     C o r n e r   S h o p
          12 Mill Lane
     2027-01-06 14:05 #4711
--------------------------------
Milk                      1.29 A
Eggs  2 x 3.10            6.20 A
Bananas  0.752 kg x 1.99  1.50 A
  Member 10%             -0.15
宇治抹茶入り玄米茶ティーバッグ
                          4.80 A
Stainless steel vacuum flask
with two cups            24.99 B
  Coupon                 -5.00
--------------------------------
Subtotal                 33.63
Spring sale              -3.00
 T O T A L           3 0 . 6 3
Cash                     35.00
Change                    4.37
--------------------------------
Rate        Net    Tax   Gross
A 7%      11.61   0.81   12.42
B 19%     15.30   2.91   18.21
All       26.91   3.72   30.63
--------------------------------
           Thank you!
```

## Print a receipt from C
Save this program as first.c, in the library's top folder.

```c
#include <stdio.h>
#include "receipt.h"

#define TEXT(literal) {.data = literal, .size = sizeof literal - 1}
#define COUNT(n) {.kind = receipt_Quantity_count, .count = n}

int main(void) {
  receipt_Item items[] = {
    {.name = TEXT("Milk"), .quantity = COUNT(1), .unit_price = 129, .tax_code = 'A'},
    {.name = TEXT("Eggs"), .quantity = COUNT(2), .unit_price = 310, .tax_code = 'A'},
  };
  receipt_TaxGroup food = {.code = 'A', .rate = 7000};
  receipt_Payment cash = {.name = TEXT("Cash"), .amount = 1000};
  receipt_Sale sale = {
    .items = {.data = items, .size = 2},
    .tax_groups = {.data = &food, .size = 1},
    .taxation = receipt_Taxation_included,
    .payments = {.data = &cash, .size = 1},
  };

  receipt_LineListOrProblem lines = receipt_lines(&sale, 32);
  if (lines.kind == receipt_LineListOrProblem_failed) return 1;

  for (size_t at = 0; at < lines.ok.size; at++) {
    receipt_Line line = lines.ok.data[at];
    printf("%.*s", (int)line.text.size, line.text.data);
    puts(line.style == receipt_Style_wide ? " (double width)" : "");
  }
  receipt_drop_LineList(&lines.ok);
  return 0;
}
```
Then build the library, compile the program with it, and run it.

```sh
stet release receipt.stet --lib c -o dist/c
cc -O2 -iquote dist/c first.c dist/c/receipt_rt.c dist/c/libreceipt.a -pthread -o dist/first
dist/first
```
It prints these lines. A real checkout would switch the printer to double width for the total.

```text
Milk                      1.29 A
Eggs  2 x 3.10            6.20 A
--------------------------------
TOTAL      7.49 (double width)
Cash                     10.00
Change                    2.51
--------------------------------
Rate      Net     Tax    Gross
A 7%     7.00    0.49     7.49
All      7.00    0.49     7.49
```
hosts/c/checkout.c is a fuller caller to start from, and hosts/c/sample.h shows how to fill in weights, discounts and returns. dist/c/receipt.h describes each type.

```sh
cc -O2 -iquote dist/c hosts/c/checkout.c dist/c/receipt_rt.c dist/c/receipt_try.c \
  dist/c/libreceipt.a -pthread -o dist/checkout
dist/checkout 32              # the receipt at the top of this page, on 32 columns
dist/checkout 48 --gift       # its gift copy, on 48
dist/checkout 32 --exchange   # a sale in which shoes are returned
```

## The calls
| Call | Gives |
|-|-|
| `receipt_total(&sale)` | What the customer has to pay, for use before you take payment. It's negative if the shop has to pay |
| `receipt_lines(&sale, columns)` | The receipt |
| `receipt_gift_lines(&sale, columns)` | A gift copy of what was bought, without prices |

- **Numbers.** Money is in cents, and prints as 1234.50, with no currency sign and never as -0.00. Weights and percentages are in thousandths, so 8.875% is 8875.
- **Tax.** A sale's `taxation` says whether its prices include tax, or it's added to them. A tax code is one visible character, and no two groups may share one.
- **Lines.** Each has UTF-8 `text` with no zero byte after it, the `amounts` that it shows, and a `style`: plain, bold or wide, which is the printer's double width. Print each from the left edge. How to free them depends on the form of the call, as the next section says.
- **Refusals.** The first two calls give a `receipt_Problem` for a discount that's larger than the goods, a bad or unknown tax code, or a sum beyond 64 bits. `receipt_lines` also refuses paper that can't hold the widest amount, with any minus sign, and the tax codes beside it, and says how many columns would do.
- **Bad arguments.** A call stops on bad UTF-8, a negative amount or weight, a count under 1, a percentage outside 0 to 100, or a width outside 4 to 1,000 columns. That aborts the program, unless you call the `receipt_try_` form, as checkout.c does.
- **Line feeds.** At the end of the name of an item, a discount, a payment or a refund, line feeds are left out, along with spaces and whatever prints as one, such as a carriage return. Any other line feed begins a new line, even at the end of the shop's name, a header or a footer.
- **Amounts that you write into a text.** An amount such as "-US$5.00" or "12,50-" stays on one line with its minus sign and its currency, if they fit there. But text wraps at any ordinary space, so write "1 299,00 €" with no-break spaces.

## Freeing lines, and the next sale
Free each list of lines once, in a way that matches the call that made it. Any other way may abort the program. Below, `lines` is a gift copy, or the `ok` of a receipt. A total or a refusal has nothing to free.

| The call | To free its lines | Before the next sale |
|-|-|-|
| `receipt_lines` or `receipt_gift_lines` | `receipt_drop_LineList(&lines)` | Nothing |
| A `receipt_try_` form with `NULL` for its heap | `receipt_drop_LineList(&lines)` | Nothing |
| A `receipt_try_` form with `&heap` | `receipt_try_drop_LineList(&heap, &lines)`, with the same heap | Nothing |
| The same, to free all of the heap's lines at once | `receipt_free_heap(&heap)` | `heap = (receipt_Heap){0}` |

checkout.c takes the last way, which also works after a call has stopped:

```c
receipt_Heap heap = {0};
for (;;) {
  // Ring up a sale with receipt_try_ calls on &heap, and print its lines.
  receipt_free_heap(&heap);
  heap = (receipt_Heap){0};
}
```
Zeroing also clears the heap's `limit` and allocator, so set those again if you use them.

**If a call stops,** it gives a status other than `receipt_RETURNED` and no lines, and `receipt_stopped()` says why. A refusal isn't a stop.
- With a heap, all the lines that earlier calls made on that heap are freed at once. Don't read or drop them. So print the receipt before you ask for its gift copy, or give each its own heap. Then free the heap and zero it, as above.
- Lines from another heap, or from none, are still good, and still yours to free.
- With `NULL` for the heap, whatever the stopped call had allocated leaks.

A heap that was freed, or on which a call stopped, makes no more calls until it's zeroed. They give `receipt_HEAP_LOST`, and `receipt_stopped()` is then `NULL` or an earlier stop's reason.

## Leaving an item out of basket discounts
To mark a gift card, a deposit or a book at a fixed price, set its `skips_basket_discounts`:

```c
receipt_Item card = {.name = TEXT("Gift card"), .quantity = COUNT(1), .unit_price = 5000,
                     .tax_code = 'C', .skips_basket_discounts = true};
```
```text
Shirt                    40.00 B
Gift card                50.00 C
--------------------------------
Subtotal                 90.00
10% off                  -4.00
 T O T A L           8 6 . 0 0
```
- Basket discounts are taken of the unmarked items alone, and spread over the tax groups by what those cost. A marked item keeps its own discounts, prints like any other, and counts in the subtotal, the total and its group's row.
- A fixed amount comes off in full. If it's more than what's left of the unmarked items, the sale is refused with `basket_below_zero`. A voucher that may pay for anything belongs in `payments`.
- Mark a returned item if it was marked when sold. The returns' basket discounts then leave it out in the same way.
- An item is unmarked if its initializer leaves the field out. If you fill in an item field by field, start from `{0}`.

## Returns, exchanges and refunds
A sale has three lists for these, which you can leave empty. Pass no negative figure, since the library changes the signs.

| List | Holds | Its amounts' roles |
|-|-|-|
| `returned_items` | The goods brought back, with the prices and discounts that they had when sold | `returned_unit_price`, `returned_item`, `returned_item_discount` |
| `returned_basket_discounts` | The basket discounts that those goods had | `returned_basket_discount` |
| `refunds` | The money paid out | `refund` |

```text
Milk                      1.29 A
RETURNED
Bottle  8 x 0.25         -2.00 B
--------------------------------
 T O T A L           - 0 . 7 1
Cash                     -0.50
Refund due                0.21
```
"Refund due" has the role `refund_due`. A refusal over the returns' discounts or tax codes is `returned_item_below_zero`, `returned_basket_below_zero` or `returned_unknown_tax_code`, and a position counts among the returned items.

## Gift copies
A gift copy has the shop's name, the header, each bought item's quantity and name, and `gift_footer` in place of `footer`. It doesn't check the sale's figures, so it's never refused.

You may have written a price into one of those texts. Hiding just the sale's own amounts would give them away, so the library goes by how a number looks. A number prints as `***` in any of these cases:
- It has just two digits after a point or a comma, as in "T-shirt 19.99 M", and isn't a date.
- It has a dash for its cents, as in "Gift card 25,-".
- It's next to a currency's sign, or to a name that src/currency.stet lists, as in "$25" and "25 Euro". One hyphen or minus sign may stand between the two, as in "25-Euro-Gutschein".

All of such a number is hidden, as in "1'299.00", "1 299,00" and "1万5000円". So are the digits that a colon, an apostrophe or a raised dot joins to it, as in "199:50 kr". Any other number stays, and so do the items' counts and weights.

A date such as 06.02.27 stays, even after a row of dots. There it may also be written as "06/02/27", "06-02-27", "06. 02. 2027" or "06 Feb", with an English month that has its capital. Before any other number, the last dot reads as a decimal point, so "Card......25" prints as `Card.....***`.

Going by looks gets some texts wrong:
- **Some prices stay.** A gift copy keeps a price whose currency isn't listed, as in "25 pounds", "25ドル", "5000日元" and "99p". It keeps one that has no currency, as in "Gift card 25", "25.0", "199:50" and "19⁹⁹", or that stands apart from it, as in "25 - Euro", "25 (€)", "EUR : 25" and the 25 of "25-50 €". It also keeps a price in words, and one that reads as a date, such as 3.19.99.
- **Some prices are only partly hidden.** "5만 5000원" keeps its 5만, and "1 299,00" keeps its 1 if the space is a figure space (U+2007).
- **Some other numbers are hidden.** "Rioja 0.75 l" loses its size, "Phone 15 799.00" its 15, and "Euro 2028 shirt" its year. A time written as 14.05 and a phone number such as 01.23.45.67.89 are hidden too.
- **Some dates are hidden.** Any number beside a currency goes, even across a line feed. 元 and 원 count as currencies inside a word too, so "2027/01/07 元町店" loses its day. After a row of dots, a time is hidden, and so is the first number of "15 février" or "12月31日". So is "07.01.2027,14:05", which has no space before its time.

Where that matters, pass other names and another header when you ask for the gift copy. The sale needn't be the one that the receipt was printed from.

## Limits
- **To return part of a sale, share out a fixed basket discount yourself.** A mug and a jug at 10.00 each, with 5.00 off, cost 15.00. Return the mug with 2.50 off to give back 7.50, since the whole 5.00 would give back only 5.00.
- **Goods that come back one by one are each rounded anew.** Three cups at 9.95 with 10% off cost 26.86, but each comes back at 8.95, which makes 26.85. Added tax can likewise be a cent off in an exchange.
- **Any payment beyond the total prints as "Change",** even a gift card.
- **A name prints as it's given,** so it can pass for an amount or another line. "Card 25.00" may end in the column of amounts, and a name with a line feed may begin a line with "TOTAL". On a gift copy, a name that wraps before "6 x 500 ml" reads as another item.
- **A tax code prints as it's given too.** The code `-` reads as a minus sign, and the blank Braille pattern (U+2800) counts as visible.
- **Leave a call about 1 MB of stack,** since it may stop on a thread that has less.
- **Two kinds of amount in a text can still be split.** A mark of text direction prints as a space, so a line may end there. Indian grouping, as in "-₹1,00,000.00", may be cut on very narrow paper.
- **The printer's font has to agree with Unicode's widths for a terminal.** A line may overrun in a font that draws ×, ° or a Greek letter double-width, or gives a column to a sign such as U+0600.
- **The library's own few words are English.**

NOTES.md has the finer rules for rounding, layout, wrapping and hiding.

## What's proved
The claims are in receipt.stet. They're about the lines that a call returns, and stop short of the C binding and the printer. An amount here is one that the library prints itself, and lists in a line's `amounts`. What happens to a price that you write into a name or another text is only tested.

For every receipt and gift copy:
- No line is wider than the paper, by Unicode's character widths, which count twice on a wide line.
- No line holds a control character.
- Each amount is in its line's text, whole, with its minus sign, and set off by spaces.

For every receipt, to the cent:
- With their signs, the bought and returned items, the discounts and any added tax add up to the total, which is the one that `receipt_total` gives.
- The payments, less the refunds and any change or refund due, plus what's still due, equal the total.
- In the tax summary, net plus tax is gross in each row, each column adds up to the last row, and that row's gross is the total.
- It has all of the sale's amounts and no others, in order (src/figures.stet). An item's amount is its unit price times its quantity, and each discount is taken of what the ones before it left, both to the nearest cent. Returned goods have the opposite signs, apart from their unit prices.
- Basket discounts are shared among the tax groups, for purchases and for returns separately. A group's share is less than a cent from its exact value, and no more than its unmarked items cost.
- Each tax group that has bought or returned items has a row. Its tax is worked out once, at the group's own rate, on what's bought less what's returned, after all discounts.
- Apart from spaces and line breaks, it reads exactly as src/wording.stet says, on any paper. So no letter of a name is lost, and each amount follows the name and quantity, or the word such as "Change", that it belongs to. That a row of the tax summary is labeled with the right code and rate, as in "A 7%", is only tested.

For returns:
- Returning a whole sale gives the same total, and the same net, tax and gross in every group, with the opposite sign. `receipt_total` never refuses such a return. It has to have the sale's own items, marks, discounts and tax rates, and neither receipt may be an exchange. In an exchange, or if goods come back a few at a time, rounding can change what they're worth.
- No discount on what's bought changes a returned item's amount, a discount on the returns or a group's share of one, nor the reverse.

For marked items, among the purchases and among the returns separately:
- Basket discounts never bring the goods below what the marked items cost after their own discounts, in total or in any tax group.
- Basket discounts are taken of the unmarked items alone, and a group's share goes by what its unmarked items cost. So no marked item's price changes what a basket discount comes to.
- If nothing is marked, basket discounts are taken of all the items, and a group's share goes by what all of its items cost.

For refusals by `receipt_total` and `receipt_lines`:
- The problem that's named is real, so a sale that has none is printed on paper three columns wider than its widest amount. The one exception is that, with added tax, bought or returned goods of 2^62 cents or more may be called too large. That they're refused only beyond 64 bits is tested.
- A sale with too large a discount, or a bad or unknown tax code, is always refused, whether that's among its purchases or its returns. Any ASCII letter, digit or sign is a good code. Which other characters count as visible is only tested.
- Paper that's too narrow is refused with the least width that would do.

For every gift copy:
- The library prints no amount of its own on it. It stays the same whatever the prices, discounts, marks, taxes, payments, returns and refunds are.
- It has the shop, the header, every bought item with its quantity, and the gift footer, in order.
- Hiding prices adds only asterisks, and removes only digits and the signs within a number, as in 1'299.00, 199:50 and 1万5000 (src/masking.stet). So "Levi's" and "万年筆" lose nothing. Which numbers it hides isn't proved, so a price in a name could stay, or a date could go. Nor is it proved to keep characters of no width, such as an accent that's written apart from its letter.

## What's only tested
The printed text of generated sales and exchanges, and of some with 120 items or more, is compared with a plain model in tests/model.tests. No proof covers the following, so they rest on that and on the other tests.
- A gift copy hides the prices that "Gift copies" describes, and keeps dates and other numbers.
- An amount that you write into a text stays whole, with its minus sign and its currency.
- Line feeds and spaces at the end of a name change nothing.
- Spaces, alignment, styles and line breaks are right, as is the choice between one line and a stack, or a table and a stack.
- Zero prints as 0.00, with no minus sign.
- Bought or returned goods beyond 64 bits are refused, even if the others would cancel them.
- A mark doesn't change how an item's lines are laid out.
- A spare cent of a basket discount goes to the right group.
- A call with good arguments returns. Sums of widths and the places where a word is cut are checked at run time, as are the arguments from C.
- Calls from C work on 7 to 80 columns, and with 100,000 items bought or returned. Each way to free lines works for 1,000 sales, and after a call that stops. test/hosts.sh runs those, and the example above.

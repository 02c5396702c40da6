# Notes

## Open questions about the spec
- **Do prices include tax?** The spec doesn't say, so each sale says which.
- **Can a sale hold a return?** Taken as no: a price is never negative.
- **Which currency and language?** Taken as one with cents, written as 1234.50 with no symbol. The library's own few words are English.
- **Is a price inside a name one of "the sale's amounts"?** Taken as yes, so a gift copy hides it. Counts and weights aren't taken to be amounts, and stay.

## Rules that always hold
1. No line is wider than the paper.
2. An amount is never cut or split. If the paper can't hold one, nothing is printed.
3. The printed amounts add up to the printed total to the cent, and so do the tax summary and the payments.
4. Each tax group bears its fair share of a basket discount, and no discount takes a price, a group or the total below zero.
5. A gift copy contains none of the sale's amounts.
6. No letter of a name is lost, and nothing in a name can send the printer a command.

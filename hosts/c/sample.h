// A sale, as a checkout would build it. Money is in cents, and weights and percentages are in
// thousandths. The library only reads these, so each capacity stays 0.
#include "receipt.h"

#define TEXT(literal) {.data = literal, .size = sizeof literal - 1}
#define LIST(array) {.data = array, .size = sizeof array / sizeof array[0]}
#define COUNT(n) {.kind = receipt_Quantity_count, .count = n}
#define GRAMS(n) {.kind = receipt_Quantity_kilograms, .kilograms = n}
#define CENTS(n) {.kind = receipt_Reduction_amount, .amount = n}
#define PERCENT(n) {.kind = receipt_Reduction_percent, .percent = (int64_t)((n) * 1000 + 0.5)}

static receipt_Discount member[] = {{.name = TEXT("Member 10%"), .off = PERCENT(10)}};
static receipt_Discount coupon[] = {{.name = TEXT("Coupon"), .off = CENTS(500)}};
static receipt_Discount spring[] = {{.name = TEXT("Spring sale"), .off = CENTS(300)}};

static receipt_Item items[] = {
  {.name = TEXT("Milk"), .quantity = COUNT(1), .unit_price = 129, .tax_code = 'A'},
  {.name = TEXT("Eggs"), .quantity = COUNT(2), .unit_price = 310, .tax_code = 'A'},
  {.name = TEXT("Bananas"), .quantity = GRAMS(752), .unit_price = 199, .tax_code = 'A',
   .discounts = LIST(member)},
  {.name = TEXT("宇治抹茶入り玄米茶ティーバッグ"), .quantity = COUNT(1), .unit_price = 480,
   .tax_code = 'A'},
  {.name = TEXT("Stainless steel vacuum flask with two cups"), .quantity = COUNT(1),
   .unit_price = 2499, .tax_code = 'B', .discounts = LIST(coupon)},
};

static receipt_TaxGroup tax_groups[] = {{.code = 'A', .rate = 7000}, {.code = 'B', .rate = 19000}};
static receipt_Text header[] = {TEXT("12 Mill Lane"), TEXT("2027-01-06 14:05 #4711")};
static receipt_Text footer[] = {TEXT("Thank you!")};
static receipt_Text gift_footer[] = {TEXT("Exchange within 30 days")};

static const receipt_Sale sample_sale = {
  .shop = TEXT("Corner Shop"),
  .header = LIST(header),
  .items = LIST(items),
  .basket_discounts = LIST(spring),
  .tax_groups = LIST(tax_groups),
  .taxation = receipt_Taxation_included,
  .footer = LIST(footer),
  .gift_footer = LIST(gift_footer),
};

// An exchange. The shoes are given as they were sold, and the library changes the signs.
static receipt_Discount ten_off[] = {{.name = TEXT("Sale"), .off = PERCENT(10)}};
static receipt_Discount winter[] = {{.name = TEXT("Winter"), .off = PERCENT(20)}};

static receipt_Item jacket_and_book[] = {
  {.name = TEXT("Jacket"), .quantity = COUNT(1), .unit_price = 8000, .tax_code = 'B'},
  {.name = TEXT("Book"), .quantity = COUNT(1), .unit_price = 2000, .tax_code = 'A'},
};

static receipt_Item shoes[] = {
  {.name = TEXT("Shoes"), .quantity = COUNT(1), .unit_price = 5000, .tax_code = 'B',
   .discounts = LIST(coupon)},
};

static const receipt_Sale sample_exchange = {
  .shop = TEXT("Corner Shop"),
  .header = LIST(header),
  .items = LIST(jacket_and_book),
  .basket_discounts = LIST(ten_off),
  .tax_groups = LIST(tax_groups),
  .taxation = receipt_Taxation_included,
  .footer = LIST(footer),
  .returned_items = LIST(shoes),
  .returned_basket_discounts = LIST(winter),
};

// Tests the library as C sees it. Widths are measured by the C library, and sums are read from the
// printed text, so neither relies on the code that's being tested.
#define _XOPEN_SOURCE 700
#include <locale.h>
#include <stdio.h>
#include <stdlib.h>
#include <string.h>
#include <wchar.h>
#include "expect.h"
#include "sample.h"

static void expect_fit(receipt_LineList lines, int columns) {
  for (size_t at = 0; at < lines.size; at++) {
    receipt_Line line = lines.data[at];
    wchar_t chars[200];
    size_t count = mbsnrtowcs(chars, &line.text.data, line.text.size, 200, NULL);
    EXPECT(count < 200);
    int width = wcswidth(chars, count);
    EXPECT(width >= 0 && width * (line.style == receipt_Style_wide ? 2 : 1) <= columns);
  }
}

// Reads the last number on a line that has cents.
static int64_t last_amount(receipt_Text text) {
  size_t point = text.size;
  do { EXPECT(point > 0); } while (text.data[--point] != '.');
  size_t start = point;
  while (start > 0 && text.data[start - 1] != ' ') start--;

  int64_t cents = 0;
  for (size_t at = start; at < point + 3; at++) {
    if (text.data[at] >= '0') cents = cents * 10 + text.data[at] - '0';
  }
  return text.data[start] == '-' ? -cents : cents;
}

static void expect_sums(receipt_LineList lines, int64_t total) {
  int64_t sums[receipt_Role_returned_basket_discount + 1] = {0};
  for (size_t at = 0; at < lines.size; at++) {
    receipt_AmountList amounts = lines.data[at].amounts;
    if (amounts.size) sums[amounts.data[amounts.size - 1].role] += last_amount(lines.data[at].text);
  }

  int64_t goods = sums[receipt_Role_item] + sums[receipt_Role_item_discount];
  goods += sums[receipt_Role_returned_item] + sums[receipt_Role_returned_item_discount];
  goods += sums[receipt_Role_basket_discount] + sums[receipt_Role_returned_basket_discount];
  EXPECT(goods + sums[receipt_Role_added_tax] == total);
  EXPECT(sums[receipt_Role_total] == total && sums[receipt_Role_group_gross] == total);
}

static size_t count_amounts(receipt_LineList lines, receipt_Role role) {
  size_t count = 0;
  for (size_t at = 0; at < lines.size; at++) {
    receipt_AmountList amounts = lines.data[at].amounts;
    count += amounts.size && amounts.data[amounts.size - 1].role == role;
  }
  return count;
}

static bool begins_with(receipt_Text text, const char *start) {
  return text.size >= strlen(start) && memcmp(text.data, start, strlen(start)) == 0;
}

// On a gift copy, each item begins a line with its quantity. These are the sample's.
static size_t count_gift_items(receipt_LineList lines) {
  size_t count = 0;
  for (size_t at = 0; at < lines.size; at++) {
    receipt_Text text = lines.data[at].text;
    count += begins_with(text, "1 x") || begins_with(text, "2 x") || begins_with(text, "0.752");
  }
  return count;
}

static void expect_good_receipt(const receipt_Sale *sale, int columns) {
  receipt_Decimal2OrProblem total = receipt_total(sale);
  receipt_LineListOrProblem lines = receipt_lines(sale, columns);
  EXPECT(total.kind == receipt_Decimal2OrProblem_ok && lines.kind == receipt_LineListOrProblem_ok);
  expect_fit(lines.ok, columns);
  expect_sums(lines.ok, total.ok);
  EXPECT(count_amounts(lines.ok, receipt_Role_item) == sale->items.size);
  EXPECT(count_amounts(lines.ok, receipt_Role_returned_item) == sale->returned_items.size);
  receipt_drop_LineList(&lines.ok);

  receipt_LineList gift = receipt_gift_lines(sale, columns);
  expect_fit(gift, columns);
  EXPECT(count_gift_items(gift) == sale->items.size);
  receipt_drop_LineList(&gift);
}

static void test_every_roll(void) {
  receipt_Sale sale = sample_sale;
  for (int columns = 7; columns <= 80; columns++) {
    sale.taxation = receipt_Taxation_included;
    expect_good_receipt(&sale, columns);
    sale.taxation = receipt_Taxation_added;
    expect_good_receipt(&sale, columns);
  }

  receipt_LineListOrProblem refused = receipt_lines(&sale, 6);
  EXPECT(refused.kind == receipt_LineListOrProblem_failed);
  EXPECT(refused.failed.kind == receipt_Problem_too_narrow && refused.failed.too_narrow == 7);
}

static void test_return_on_every_roll(void) {
  receipt_Sale sale = {
    .tax_groups = LIST(tax_groups),
    .returned_items = LIST(items),
    .returned_basket_discounts = LIST(spring),
  };
  EXPECT(receipt_total(&sale).ok == -3063);
  for (int columns = 8; columns <= 80; columns++) {
    sale.taxation = receipt_Taxation_included;
    expect_good_receipt(&sale, columns);
    sale.taxation = receipt_Taxation_added;
    expect_good_receipt(&sale, columns);
  }
}

static void test_marked_item(void) {
  receipt_Item goods[] = {
    {.name = TEXT("Shirt"), .quantity = COUNT(1), .unit_price = 4000, .tax_code = 'B'},
    {.name = TEXT("Gift card"), .quantity = COUNT(1), .unit_price = 5000, .tax_code = 'C'},
  };
  receipt_TaxGroup groups[] = {{.code = 'B', .rate = 19000}, {.code = 'C', .rate = 0}};
  receipt_Sale sale = {
    .items = LIST(goods),
    .basket_discounts = LIST(ten_off),
    .tax_groups = LIST(groups),
  };
  EXPECT(receipt_total(&sale).ok == 8100);
  goods[1].skips_basket_discounts = true;
  EXPECT(receipt_total(&sale).ok == 8600);
  for (int columns = 7; columns <= 80; columns++) expect_good_receipt(&sale, columns);

  receipt_Discount voucher[] = {{.name = TEXT("Voucher"), .off = CENTS(4001)}};
  sale.basket_discounts = (receipt_DiscountList)LIST(voucher);
  receipt_Decimal2OrProblem refused = receipt_total(&sale);
  EXPECT(refused.kind == receipt_Decimal2OrProblem_failed);
  EXPECT(refused.failed.kind == receipt_Problem_basket_below_zero);
}

// A checkout that knows nothing of returns may have logged or stored these numbers.
static void test_numbering(void) {
  EXPECT(receipt_Role_due == 9 && receipt_Role_summary_gross == 15);
  EXPECT(receipt_Problem_bad_tax_code == 5);
}

static bool sale_stops(receipt_Sale sale, int64_t columns) {
  receipt_Heap heap = {0};
  receipt_LineListOrProblem lines;
  bool has_stopped = receipt_try_lines(&heap, &sale, columns, &lines) != receipt_RETURNED;
  receipt_free_heap(&heap);
  return has_stopped;
}

static bool stops(receipt_Item item, int64_t columns) {
  receipt_Sale purchase = sample_sale, exchange = sample_sale;
  purchase.items = exchange.returned_items = (receipt_ItemList){.data = &item, .size = 1};
  bool has_stopped = sale_stops(purchase, columns);
  EXPECT(sale_stops(exchange, columns) == has_stopped);
  return has_stopped;
}

static void test_negative_refund_or_discount(void) {
  for (int64_t cents = -1; cents <= 0; cents++) {
    receipt_Payment refunds[] = {{.name = TEXT("Cash"), .amount = cents}};
    receipt_Discount discounts[] = {{.name = TEXT("Sale"), .off = CENTS(cents)}};
    receipt_Sale refunded = sample_exchange, discounted = sample_exchange;
    refunded.refunds = (receipt_PaymentList)LIST(refunds);
    discounted.returned_basket_discounts = (receipt_DiscountList)LIST(discounts);
    EXPECT(sale_stops(refunded, 32) == (cents < 0) && sale_stops(discounted, 32) == (cents < 0));
  }
}

static void test_bad_arguments(void) {
  receipt_Item good = items[1], negative = good, none = good, latin1 = good;
  negative.unit_price = -1;
  none.quantity.count = 0;
  latin1.name = (receipt_Text)TEXT("Caf\xe9");
  EXPECT(!stops(good, 32) && stops(good, 3));
  EXPECT(stops(negative, 32) && stops(none, 32) && stops(latin1, 32));
}

// A width that was never set has to stop the call, and not have it draw rules of that length.
static void test_wild_width(void) {
  EXPECT(stops(items[1], 10000000));
  EXPECT(!stops(items[1], 1000) && stops(items[1], 1001) && stops(items[1], INT64_MAX));
}

static void test_sample_percent(void) {
  EXPECT(((receipt_Reduction)PERCENT(32.3)).percent == 32300);
  for (int thousandths = 0; thousandths <= 100000; thousandths++) {
    EXPECT(((receipt_Reduction)PERCENT(thousandths / 1000.0)).percent == thousandths);
  }
}

// Far more than a roll holds, so that work which grows faster than the sale would show.
static void test_huge_sale(void) {
  enum { ITEMS = 100000, NAME_BYTES = 1000000 };
  receipt_Item *many = malloc(ITEMS * sizeof *many);
  char *name = malloc(NAME_BYTES);
  EXPECT(many && name);
  for (size_t at = 0; at < ITEMS; at++) many[at] = items[at % (sizeof items / sizeof items[0])];
  memset(name, '7', NAME_BYTES);
  many[0].name = (receipt_Text){.data = name, .size = NAME_BYTES};

  receipt_Sale sale = sample_sale;
  sale.items = (receipt_ItemList){.data = many, .size = ITEMS};
  expect_good_receipt(&sale, 32);
  sale.returned_items = sale.items;
  sale.items = sample_sale.items;
  expect_good_receipt(&sale, 32);
  for (size_t at = 0; at < ITEMS; at += 3) many[at].skips_basket_discounts = true;
  sale.items = sale.returned_items;
  expect_good_receipt(&sale, 32);
  free(many);
  free(name);
}

int main(void) {
  EXPECT(setlocale(LC_CTYPE, "C.UTF-8"));
  test_every_roll();
  test_return_on_every_roll();
  test_marked_item();
  test_numbering();
  test_bad_arguments();
  test_negative_refund_or_discount();
  test_wild_width();
  test_sample_percent();
  test_huge_sale();
}

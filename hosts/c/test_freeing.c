// Runs a till all day, and frees its lines in each way that README.md gives.
#include <string.h>
#include "expect.h"
#include "sample.h"

enum { SALES = 1000, COLUMNS = 32, BAD_COLUMNS = 3 };

// The library's blocks are counted, so that a leak of any size shows.
static long blocks;
static void *allocate(size_t size) { return blocks++, malloc(size); }
static void *allocate_zeros(size_t size) { return blocks++, calloc(1, size); }
static void *resize(void *block, size_t size) { return blocks += !block, realloc(block, size); }
static void release(void *block) { blocks -= !!block, free(block); }
static const receipt_Allocator counted = {allocate, allocate_zeros, resize, release};

typedef enum { PLAIN, NO_HEAP, HEAP_KEPT, HEAP_FREED, WAYS } Way;
typedef struct { receipt_LineList receipt, gift; } Printed;

static receipt_Heap heap;
static Printed expected;

static Printed print(Way way) {
  receipt_LineListOrProblem lines;
  receipt_LineList gift;
  if (way == PLAIN) {
    lines = receipt_lines(&sample_sale, COLUMNS);
    gift = receipt_gift_lines(&sample_sale, COLUMNS);
  } else {
    receipt_Heap *used = way == NO_HEAP ? NULL : &heap;
    receipt_Decimal2OrProblem total;
    EXPECT(receipt_try_total(used, &sample_sale, &total) == receipt_RETURNED && total.ok == 3063);
    EXPECT(receipt_try_lines(used, &sample_sale, COLUMNS, &lines) == receipt_RETURNED);
    EXPECT(receipt_try_gift_lines(used, &sample_sale, COLUMNS, &gift) == receipt_RETURNED);
  }

  EXPECT(lines.kind == receipt_LineListOrProblem_ok);
  return (Printed){lines.ok, gift};
}

static void drop(Way way, receipt_LineList lines) {
  if (way == HEAP_KEPT) {
    EXPECT(receipt_try_drop_LineList(&heap, &lines) == receipt_RETURNED);
  } else {
    receipt_drop_LineList(&lines);
  }
}

static void renew_heap(void) {
  receipt_free_heap(&heap);
  heap = (receipt_Heap){0};
}

static void free_lines(Way way, Printed printed) {
  if (way == HEAP_FREED) {
    renew_heap();
  } else {
    drop(way, printed.receipt);
    drop(way, printed.gift);
  }
}

static void expect_same(receipt_LineList a, receipt_LineList b) {
  EXPECT(a.size == b.size && a.size > 0);
  for (size_t at = 0; at < a.size; at++) {
    receipt_Line x = a.data[at], y = b.data[at];
    EXPECT(x.style == y.style && x.amounts.size == y.amounts.size && x.text.size == y.text.size);
    EXPECT(memcmp(x.text.data, y.text.data, x.text.size) == 0);
  }
}

static void check_and_free(Way way, Printed printed) {
  expect_same(printed.receipt, expected.receipt);
  expect_same(printed.gift, expected.gift);
  free_lines(way, printed);
}

static void sell(Way way) {
  long before = blocks;
  Printed printed = print(way);
  EXPECT(blocks > before);
  check_and_free(way, printed);
  EXPECT(blocks == before);
}

// A call stops while the till holds lines that it got in the way `earlier`.
static void stop_a_call(Way earlier, receipt_Heap *used) {
  long before = blocks;
  Printed printed = print(earlier);
  receipt_LineList gift;
  EXPECT(receipt_try_gift_lines(used, &sample_sale, BAD_COLUMNS, &gift) == receipt_PANICKED);
  EXPECT(receipt_stopped() != NULL);

  bool are_lost = used && (earlier == HEAP_KEPT || earlier == HEAP_FREED);
  if (!are_lost) check_and_free(earlier, printed);
  EXPECT(blocks == before);
  if (used) {
    EXPECT(receipt_try_gift_lines(used, &sample_sale, COLUMNS, &gift) == receipt_HEAP_LOST);
    renew_heap();
  }
}

int main(void) {
  receipt_use_allocator(&counted);
  expected = print(PLAIN);
  for (Way way = 0; way < WAYS; way++) {
    for (int sale = 0; sale < SALES; sale++) sell(way);
    for (Way earlier = 0; earlier < WAYS; earlier++) {
      stop_a_call(earlier, &heap);
      sell(way);
      stop_a_call(earlier, NULL);
      sell(way);
    }
  }

  free_lines(PLAIN, expected);
  EXPECT(blocks == 0);
}

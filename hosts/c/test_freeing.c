// Runs a till all day, and frees its lines in each way that README.md gives.
#include "expect.h"
#include "sample.h"

int main(void) {
  receipt_Heap heap = {0};
  receipt_LineListOrProblem lines;
  EXPECT(receipt_try_lines(&heap, &sample_sale, 32, &lines) == receipt_RETURNED);
  receipt_free_heap(&heap);

  EXPECT(receipt_try_lines(&heap, &sample_sale, 32, &lines) == receipt_RETURNED);
  receipt_drop_LineList(&lines.ok);
}

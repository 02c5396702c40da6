// A small checkout, which rings up one sale and prints it on standard output.
//
//     checkout COLUMNS [--gift | --exchange]
#include <stdio.h>
#include <stdlib.h>
#include <string.h>
#include "sample.h"

// A real checkout would switch the printer to the line's style here, and convert the UTF-8 to the
// printer's character set. This one imitates double width with a space before each character.
static void print_line(const receipt_Line *line) {
  for (size_t at = 0; at < line->text.size; at++) {
    unsigned char byte = (unsigned char)line->text.data[at];
    if (line->style == receipt_Style_wide && (byte & 0xc0) != 0x80) putchar(' ');
    putchar(byte);
  }
  putchar('\n');
}

static int refuse(receipt_Problem problem) {
  if (problem.kind == receipt_Problem_too_narrow) {
    fprintf(stderr, "This sale needs paper of %lld columns.\n", (long long)problem.too_narrow);
  } else {
    fprintf(stderr, "The sale was refused, with problem %d.\n", problem.kind);
  }
  return 1;
}

// A call stops if an argument breaks its type's rule, as a negative price or bad UTF-8 does. The
// try_ functions report that, where the plain ones would abort the program.
static int stopped(void) {
  fprintf(stderr, "%s\n", receipt_stopped());
  return 1;
}

static int check_out(receipt_Heap *heap, receipt_Sale sale, int64_t columns) {
  receipt_Decimal2OrProblem total;
  if (receipt_try_total(heap, &sale, &total) != receipt_RETURNED) return stopped();
  if (total.kind == receipt_Decimal2OrProblem_failed) return refuse(total.failed);

  // The customer pays in notes of five, or is paid out a negative total to the cent.
  receipt_Payment cash[] = {{.name = TEXT("Cash")}};
  if (total.ok < 0) {
    cash[0].amount = -total.ok;
    sale.refunds = (receipt_PaymentList)LIST(cash);
  } else {
    cash[0].amount = (total.ok + 499) / 500 * 500;
    sale.payments = (receipt_PaymentList)LIST(cash);
  }

  receipt_LineListOrProblem lines;
  if (receipt_try_lines(heap, &sale, columns, &lines) != receipt_RETURNED) return stopped();
  if (lines.kind == receipt_LineListOrProblem_failed) return refuse(lines.failed);

  for (size_t at = 0; at < lines.ok.size; at++) print_line(&lines.ok.data[at]);
  return 0;
}

static int print_gift_copy(receipt_Heap *heap, int64_t columns) {
  receipt_LineList lines;
  if (receipt_try_gift_lines(heap, &sample_sale, columns, &lines) != receipt_RETURNED) return stopped();

  for (size_t at = 0; at < lines.size; at++) print_line(&lines.data[at]);
  return 0;
}

int main(int argc, char **argv) {
  bool is_gift = argc == 3 && strcmp(argv[2], "--gift") == 0;
  bool is_exchange = argc == 3 && strcmp(argv[2], "--exchange") == 0;
  char *end = NULL;
  long columns = argc == 2 || is_gift || is_exchange ? strtol(argv[1], &end, 10) : 0;
  if (end == NULL || end == argv[1] || *end != '\0') {
    fputs("usage: checkout COLUMNS [--gift | --exchange]\n", stderr);
    return 2;
  }

  receipt_Heap heap = {0};
  receipt_Sale sale = is_exchange ? sample_exchange : sample_sale;
  int status = is_gift ? print_gift_copy(&heap, columns) : check_out(&heap, sale, columns);

  // This frees the lines too, and leaves the heap ready for another sale, even if a call stopped.
  receipt_free_heap(&heap);
  heap = (receipt_Heap){0};

  if (fflush(stdout) != 0 || ferror(stdout)) {
    fputs("The receipt couldn't be printed.\n", stderr);
    return 1;
  }
  return status;
}

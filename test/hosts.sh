#!/bin/sh
# Builds the library for C, and runs the C tests, the small checkout and README.md's example. It runs
# in the package's folder.
set -eu

stet build --lib c receipt.stet -o dist/c
for program in test_receipt test_freeing checkout; do
  cc -O2 -Wall -Wextra -iquote dist/c hosts/c/$program.c \
    dist/c/receipt_rt.c dist/c/receipt_try.c dist/c/libreceipt.a -pthread -o dist/$program
done

dist/test_receipt
dist/test_freeing
dist/checkout 32 > dist/receipt.txt
diff hosts/c/expected/receipt.txt dist/receipt.txt
dist/checkout 32 --gift > dist/gift.txt
diff hosts/c/expected/gift.txt dist/gift.txt
dist/checkout 32 --exchange > dist/exchange.txt
diff hosts/c/expected/exchange.txt dist/exchange.txt

# A receipt that couldn't be written isn't a success.
status=0
dist/checkout 32 >&- 2> dist/unwritten.txt || status=$?
test $status = 1
grep -q "couldn't be printed" dist/unwritten.txt

# Prints the first block in this language under README.md's heading for the example.
example() {
  awk -v fence='```'"$1" '
    $0 == "## Print a receipt from C" { is_under = 1 }
    is_inside && $0 == "```" { exit }
    is_inside { print }
    is_under && $0 == fence { is_inside = 1 }' README.md
}

example c > dist/first.c
cc -O2 -Wall -Wextra -iquote dist/c dist/first.c dist/c/receipt_rt.c dist/c/libreceipt.a \
  -pthread -o dist/first
dist/first > dist/first.txt
example text | diff - dist/first.txt

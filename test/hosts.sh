#!/bin/sh
# Builds the library for C, and runs the C tests and the small checkout. It runs in the package's
# folder.
set -eu

stet build --lib c receipt.stet -o dist/c
for program in test_receipt test_freeing checkout; do
  cc -O2 -Wall -Wextra -iquote dist/c hosts/c/$program.c \
    dist/c/receipt_rt.c dist/c/receipt_try.c dist/c/libreceipt.a -pthread -o dist/$program
done

dist/test_receipt
dist/test_freeing
dist/checkout 32 > dist/receipt.txt
diff hosts/c/expected/receipt.txt dist/receipt.txt
dist/checkout 32 --gift > dist/gift.txt
diff hosts/c/expected/gift.txt dist/gift.txt
dist/checkout 32 --exchange > dist/exchange.txt
diff hosts/c/expected/exchange.txt dist/exchange.txt

# A receipt that couldn't be written isn't a success.
status=0
dist/checkout 32 >&- 2> dist/unwritten.txt || status=$?
test $status = 1
grep -q "couldn't be printed" dist/unwritten.txt

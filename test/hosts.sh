#!/bin/sh
# Builds the library for C, and tests it from there. It runs in the package's folder.
set -eu

stet build --lib c mender.stet -o dist/c
compile() { cc -O2 -Wall -Wextra -Werror -iquote dist/c "$1" dist/c/libmender.a -o "$2"; }

compile examples/receipt.c dist/receipt
python3 -B test/receipt_test.py dist/receipt

compile test/api_test.c dist/api_test
dist/api_test

#!/bin/sh
# Builds the library for C, and tests it from there. It runs in the package's folder, and finds each
# test/*_test.py by itself. After that, one can be run again with
# `python3 -B -m unittest discover -s test -p undo_test.py`.
set -eu

stet build --lib c mender.stet -o dist/c
compile() { cc -O2 -Wall -Wextra -Werror -iquote dist/c "$1" dist/c/libmender.a -o "dist/$2"; }

compile examples/receipt.c receipt
compile examples/holding.c holding
compile test/api_test.c api_test
compile test/helpers/library_shell.c library_shell
for name in flaky_printer scarce_memory; do
  cc -Wall -Wextra -Werror -shared -fPIC test/helpers/$name.c -o dist/$name.so -ldl
done
awk '/^```/ { inside = $0 == "```c"; next } inside' README.md > dist/readme.c
compile dist/readme.c readme

dist/api_test

# They run four at a time, and xargs fails if any of them does.
(cd test && ls *_test.py) | xargs -n 1 -P 4 python3 -B -m unittest discover -s test -p

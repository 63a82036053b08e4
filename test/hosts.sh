#!/bin/sh
# Builds the library for C, and tests it from there. It runs in the package's folder.
set -eu

stet build --lib c mender.stet -o dist/c
compile() { cc -O2 -Wall -Wextra -Werror -iquote dist/c "$1" dist/c/libmender.a -o "$2"; }

compile examples/receipt.c dist/receipt
cc -Wall -Wextra -Werror -shared -fPIC test/scarce_memory.c -o dist/scarce_memory.so -ldl
python3 -B test/receipt_test.py dist/receipt
python3 -B test/bad_lines_test.py dist/receipt
python3 -B test/bad_lines_test.py dist/receipt --hold 2
python3 -B test/hold_test.py dist/receipt
python3 -B test/advice_test.py dist/receipt
compile test/library_shell.c dist/library_shell
python3 -B test/undo_test.py dist/receipt
python3 -B test/hangup_test.py dist/receipt

compile test/api_test.c dist/api_test
dist/api_test

# Each of the README's programs has to print what the README shows below it.
for n in 1 2; do
  awk -v n=$n '/^```/ { inside = $0 == "```c" && ++seen == n; next } inside' README.md > dist/readme.c
  compile dist/readme.c dist/readme$n
  dist/readme$n > dist/readme.txt
  python3 -B -c '
shown = open("dist/readme.c").read() + "```\n```\n" + open("dist/readme.txt").read() + "```"
assert shown in open("README.md").read()'
done

python3 -B test/full_disk_test.py dist/receipt dist/readme1 dist/readme2

cc -Wall -Wextra -Werror -shared -fPIC test/flaky_printer.c -o dist/flaky_printer.so
python3 -B test/printer_test.py dist/receipt

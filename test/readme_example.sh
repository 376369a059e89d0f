#!/bin/sh
# Runs README.md's example in a new program, and looks for the count that its comment gives.
set -eu

. test/shared/new_caller.sh
awk '/^```/ { is_code = ($0 == "```stet"); next } is_code' "$package/README.md" > src/main.stet
stet run > printed.txt
grep -Fx "$(sed -n 's|.*Console.print.*  // ||p' src/main.stet)" printed.txt

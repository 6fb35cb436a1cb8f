#!/bin/sh
# Tests the output and exit codes of the built program, $PROGRAM. It runs in an empty folder.
set -eu
. "$(dirname "$0")/helpers.sh"

echo 'square x = x * x' > defs
expect_exit 0 "$PROGRAM" step -d defs -o name 'square (1 + 2)'
expect_text out '# After 4 steps by name: finished.'

expect_exit 2 "$PROGRAM" step -d missing 1
expect_text err 'no such file or folder'

expect_exit 0 "$PROGRAM" --help
expect_text out usage

latin_1=$(printf 'Jos\351.txt')
echo '[1] value 2: 1 + 2' > sheet
echo '[1] 3' > "$latin_1"
expect_exit 0 "$PROGRAM" mark --csv sheet "$latin_1"
printf 'file,1,total\n%s,2,2\n' "$latin_1" | cmp - out

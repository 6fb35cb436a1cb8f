#!/bin/sh
# Tests the output and exit codes of the built program, $PROGRAM. It runs in an empty folder.
set -eu

# Runs a command, saves what it prints in the files out and err, and checks its exit code.
expect_exit() {
  expected_code=$1
  shift
  code=0
  "$@" > out 2> err || code=$?
  if [ "$code" != "$expected_code" ]; then
    echo "$*: expected exit code $expected_code, but got $code: $(cat err)"
    exit 1
  fi
}

expect_text() {
  grep -qF -- "$2" "$1" || { echo "expected '$2' in $1, but got: $(cat "$1")"; exit 1; }
}

echo 'square x = x * x' > defs
expect_exit 0 "$PROGRAM" step -d defs -o name 'square (1 + 2)'
expect_text out '# After 4 steps by name: finished.'

expect_exit 2 "$PROGRAM" step -d missing 1
expect_text err 'no such file or folder'

expect_exit 0 "$PROGRAM" --help
expect_text out usage

latin_1=$(printf 'Jos\351.txt')
echo '[1] value 2: 1 + 2' > sheet
echo '[1] 3' > "$latin_1"
expect_exit 0 "$PROGRAM" mark --csv sheet "$latin_1"
printf 'file,1,total\n%s,2,2\n' "$latin_1" | cmp - out

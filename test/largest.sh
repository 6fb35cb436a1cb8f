#!/bin/sh
# Runs the largest and deepest expressions through each command, on the built program's real stack.
set -eu
. "$(dirname "$0")/helpers.sh"

repeat() { awk 'BEGIN { for (i = 0; i < ARGV[2]; i++) printf "%s", ARGV[1] }' "$1" "$2"; }

names=$(seq -f 'x%g' -s ' ' 1999)

# Each of these finishes, and has just under 10,000 parts or 10,000 pairs of parentheses.
for expression in \
  "$(repeat '\x. ' 9994) 1 + 1" \
  "$(repeat '(\x. ' 9994) 1 + 1 $(repeat ')' 9994)" \
  "$(repeat 'f (' 4997) 1 + 1 $(repeat ')' 4997)" \
  "(\\x. x) $(repeat ' y' 4998)" \
  "(\\x y. $(repeat '\z. ' 9993) x) y" \
  "$(repeat 'if ' 3330) x + (1 + 1) $(repeat ' then 1 else 2' 3330)" \
  "(\\a $names. a $names) ($names)" \
  "$(repeat 9 30000) + 1"
do
  expect_exit 0 "$PROGRAM" step -o normal "$expression"
  mv out steps
  expect_exit 0 "$PROGRAM" check -o normal steps
  expect_text out 'No mistakes in 1 step'
  expect_exit 0 "$PROGRAM" compare "$expression"
  expect_text out 'Fewest steps'

  printf '%s\n%s + 0\n' "$expression" "$expression" | expect_exit 1 "$PROGRAM" check -o normal -

  printf '%s\n%s\n' "$expression" "$expression" | expect_exit 3 "$PROGRAM" check -o normal -

  printf '[1] normal 2: %s\n[2] normal 2 brief: %s\n' "$expression" "$expression" > sheet
  { echo '[1]'; cat steps; echo '[2]'; cat steps; echo 0; } > work
  expect_exit 0 "$PROGRAM" mark --csv sheet work
  grep -qx 'work,2,1,3' out
done

# Every part of a plain copy is tried, and here only the deepest or the last gives the same line.
echo 'loop = loop' > defs
echo "wide $names = x1" >> defs
for expression in \
  "$(repeat '\x. ' 9999) loop" \
  "\\y. $(repeat '(\x. x) (' 3332) loop $(repeat ')' 3332)" \
  "\\y. wide $names loop"
do
  printf '%s\n%s\n' "$expression" "$expression" > work
  expect_exit 1 "$PROGRAM" check -d defs -o name work
  expect_text out "You rewrote inside a function's body"
done

# These grow for ever, and each is stopped by the limit on size.
cat > defs <<'END'
double x = double (x + x)
raise x = raise (x * x)
END
echo "deep = $(repeat '\x. ' 9999) deep" >> defs
for expression in 'double y' 'raise 2' deep; do
  expect_exit 0 "$PROGRAM" compare -d defs "$expression"
  grep -q '^normal .*more than 10,000 parts' out

  echo "[1] normal 1: $expression" > sheet
  expect_exit 2 "$PROGRAM" mark -d defs sheet work
  grep -q 'sheet:1:.*more than 10,000 parts' err
done

# The longest exercise, with nearly the most parts, first comes back at its 1,000th step.
echo 'round big n = round big ((n + 1) % 333)' > defs
big="($(repeat 'λx. ' 9980) x)"
echo "[1] value 100 brief: round $big (0 * 0)" > sheet
{ echo '[1]'; for n in $(seq 0 332); do echo "round $big $n"; done; } > short
{ cat short; echo "round $big 0"; } > whole
echo "[1] round $big 332" > hasty
expect_exit 0 "$PROGRAM" mark -d defs sheet whole short hasty
diff - out <<'END'
whole: 100/100
  [1] 100/100 right
short: 99/100
  [1] 99/100 unfinished
hasty: 0/100
  [1] 0/100 wrong at line 1: You made 332 calls at once. Write one on each line.
END

# Searching these 1,000 steps again for each copy would take over an hour.
echo "long = 0 $(repeat '+ 1' 999)" > defs
echo '[1] value 1 brief: long' > sheet
{ echo '[1]'; yes long | head -n 100000; echo 999; } > work
expect_exit 0 "$PROGRAM" mark -d defs sheet work
expect_text out '1/1 right'

# The same on one line, which has to be split in one pass.
{ printf '[1]: '; repeat 'long → ' 500000; echo 999; } > work
expect_exit 0 "$PROGRAM" mark -d defs sheet work
expect_text out '1/1 right'

# Each expression on a line may have the most parts, and columns count to the end of it.
most="$(repeat 'λx -> ' 9999)x"
repeat "$most -> " 20 > work
expect_exit 0 "$PROGRAM" check -o value work
expect_text out 'No mistakes in 0 steps'
echo '?' >> work
expect_exit 2 "$PROGRAM" check -o value work
expect_text err 'work:1:1199981: '

# The largest exercise is copied out before a first arrow, and each `error` stands for it.
no_break_space=$(printf '\302\240')
echo "[1] normal 1: $(repeat "λx.$no_break_space" 9997) 1 / 0" > sheet
echo "[1] $(repeat '= error ' 1000)" > work
expect_exit 0 "$PROGRAM" mark sheet work
expect_text out '1/1 right'

# An undefined name is found at the end of a long chain of definitions, the last of them deep.
awk 'BEGIN { for (i = 0; i < 100000; i++) print "d" i " x = d" i + 1 " x" }' > defs
echo "d100000 = $(repeat 'λx. ' 9999) lost" >> defs
echo '[1] value 1: d0' > sheet
expect_exit 0 "$PROGRAM" mark -d defs sheet work
grep -qx 'stepper: sheet:1: not defined: lost' err

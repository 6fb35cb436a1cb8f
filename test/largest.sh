#!/bin/sh
# Runs the largest and deepest expressions through each command, on the built program's real stack.
set -eu

repeat() { awk 'BEGIN { for (i = 0; i < ARGV[2]; i++) printf "%s", ARGV[1] }' "$1" "$2"; }

names=$(seq -f 'x%g' -s ' ' 1999)

# Each of these finishes, and has just under 10,000 parts or 10,000 pairs of parentheses.
for expression in \
  "$(repeat '\x. ' 9994) 1 + 1" \
  "$(repeat '(\x. ' 9994) 1 + 1 $(repeat ')' 9994)" \
  "$(repeat 'f (' 4997) 1 + 1 $(repeat ')' 4997)" \
  "(\\x. x) $(repeat ' y' 4998)" \
  "(\\x y. $(repeat '\z. ' 9993) x) y" \
  "$(repeat 'if ' 3330) x + (1 + 1) $(repeat ' then 1 else 2' 3330)" \
  "(\\a $names. a $names) ($names)" \
  "$(repeat 9 30000) + 1"
do
  "$PROGRAM" step -o normal "$expression" > steps
  "$PROGRAM" check -o normal steps | grep -q 'No mistakes in 1 step'
  "$PROGRAM" compare "$expression" > table
  grep -q 'Fewest steps' table

  code=0
  printf '%s\n%s + 0\n' "$expression" "$expression" | "$PROGRAM" check -o normal - > out || code=$?
  [ "$code" = 1 ]

  code=0
  printf '%s\n%s\n' "$expression" "$expression" | "$PROGRAM" check -o normal - > out || code=$?
  [ "$code" = 3 ]

  printf '[1] normal 2: %s\n[2] normal 2 brief: %s\n' "$expression" "$expression" > sheet
  { echo '[1]'; cat steps; echo '[2]'; cat steps; echo 0; } > work
  "$PROGRAM" mark --csv sheet work > table 2> err
  grep -qx 'work,2,1,3' table
done

# Every part of a plain copy is tried, and here only the deepest or the last gives the same line.
echo 'loop = loop' > defs
echo "wide $names = x1" >> defs
for expression in \
  "$(repeat '\x. ' 9999) loop" \
  "\\y. $(repeat '(\x. x) (' 3332) loop $(repeat ')' 3332)" \
  "\\y. wide $names loop"
do
  printf '%s\n%s\n' "$expression" "$expression" > work
  code=0
  "$PROGRAM" check -d defs -o name work > out || code=$?
  [ "$code" = 1 ]
  grep -q "You rewrote inside a function's body" out
done

# These grow for ever, and each is stopped by the limit on size.
cat > defs <<'END'
double x = double (x + x)
raise x = raise (x * x)
END
echo "deep = $(repeat '\x. ' 9999) deep" >> defs
for expression in 'double y' 'raise 2' deep; do
  "$PROGRAM" compare -d defs "$expression" > table
  grep -q '^normal .*more than 10,000 parts' table

  echo "[1] normal 1: $expression" > sheet
  code=0
  "$PROGRAM" mark -d defs sheet work 2> err || code=$?
  [ "$code" = 2 ]
  grep -q 'sheet:1:.*more than 10,000 parts' err
done

# The longest exercise, with nearly the most parts, first comes back at its 1,000th step.
echo 'round big n = round big ((n + 1) % 333)' > defs
big="($(repeat 'λx. ' 9980) x)"
echo "[1] value 100 brief: round $big (0 * 0)" > sheet
{ echo '[1]'; for n in $(seq 0 332); do echo "round $big $n"; done; } > short
{ cat short; echo "round $big 0"; } > whole
echo "[1] round $big 332" > hasty
"$PROGRAM" mark -d defs sheet whole short hasty > out
diff - out <<'END'
whole: 100/100
  [1] 100/100 right
short: 99/100
  [1] 99/100 unfinished
hasty: 0/100
  [1] 0/100 wrong at line 1: You made 332 calls at once. Write one on each line.
END

# Searching these 1,000 steps again for each copy would take over an hour.
echo "long = 0 $(repeat '+ 1' 999)" > defs
echo '[1] value 1 brief: long' > sheet
{ echo '[1]'; yes long | head -n 100000; echo 999; } > work
"$PROGRAM" mark -d defs sheet work > out
grep -q '1/1 right' out

# The same on one line, which has to be split in one pass.
{ printf '[1]: '; repeat 'long → ' 500000; echo 999; } > work
"$PROGRAM" mark -d defs sheet work > out
grep -q '1/1 right' out

# Each expression on a line may have the most parts, and columns count to the end of it.
most="$(repeat 'λx -> ' 9999)x"
repeat "$most -> " 20 > work
"$PROGRAM" check -o value work | grep -q 'No mistakes in 0 steps'
echo '?' >> work
code=0
"$PROGRAM" check -o value work 2> err || code=$?
[ "$code" = 2 ]
grep -q 'work:1:1199981: ' err

# The largest exercise is copied out before a first arrow, and each `error` stands for it.
no_break_space=$(printf '\302\240')
echo "[1] normal 1: $(repeat "λx.$no_break_space" 9997) 1 / 0" > sheet
echo "[1] $(repeat '= error ' 1000)" > work
"$PROGRAM" mark sheet work > out
grep -q '1/1 right' out

# An undefined name is found at the end of a long chain of definitions, the last of them deep.
awk 'BEGIN { for (i = 0; i < 100000; i++) print "d" i " x = d" i + 1 " x" }' > defs
echo "d100000 = $(repeat 'λx. ' 9999) lost" >> defs
echo '[1] value 1: d0' > sheet
"$PROGRAM" mark -d defs sheet work > out 2> err
grep -qx 'stepper: sheet:1: not defined: lost' err

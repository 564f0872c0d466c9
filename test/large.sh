#!/bin/sh
# Runs each command of the built program, $PROGRAM, on a formula far larger than a real game's:
# 1,920 readings in 10,000 situations. The designer's answers come from the shell's own arithmetic.
set -eu

cat > game <<'END'
formula big
  input fish 0..24
  input crabs 0..19
  input debt -5..4
  input storm yes/no
  rounding usual = ?
  start with fish
  any order
    halve, maybe: round usual
    add round(crabs / 3, usual)
    subtract debt
    if storm: double
    at most 30
  end
  round usual
END

# This designer rounds up, and takes the steps in the order that they're written.
designer_score() {
  eval "$1"
  score=$(((fish + 1) / 2 + (crabs + 2) / 3 - debt))
  if [ "$storm" = yes ]; then score=$((score * 2)); fi
  if [ "$score" -gt 30 ]; then score=30; fi
  echo "$score"
}

"$PROGRAM" readings game > listed
grep -q '^big: 1,920 readings, .* over 10,000 situations$' listed

"$PROGRAM" questions game > sheet
sed -n 's/^big: \(.*\) => ?$/\1/p' sheet | while read -r situation; do
  echo "big: $situation => $(designer_score "$situation")"
done > answers

"$PROGRAM" ask game --save answers < /dev/null > asked
grep -q 'big: settled' asked
"$PROGRAM" rule game answers > rule
sed -n 's/^    [0-9]\. //p' rule > steps
diff - steps <<'END'
start with fish
halve
round up
add round(crabs / 3, up)
subtract debt
if storm: double
at most 30
round up
END

echo 'big: fish=24 crabs=0 debt=0 storm=no => 11' > late
code=0
"$PROGRAM" rule game answers late > out 2> err || code=$?
[ "$code" = 1 ]
[ ! -s out ]
grep -q 'late:1 .* => 11' err

#!/bin/sh
# Runs the built program, $PROGRAM, on whole tables of scores, such as a spreadsheet would give.
set -eu

printf 'formula f\ninput a 0..9999\nstart with a, halve, round {down | up}\n' > game
awk 'BEGIN { for (a = 0; a < 9999; a++) print "f: a=" a " => " int(a / 2) }' > table
echo 'f: a=9999 => 5000' >> table
code=0
timeout 60 "$PROGRAM" rule game table > out 2> err || code=$?
[ "$code" = 1 ] || { echo "one slip in 10,000 answers: exit code $code"; exit 1; }
[ "$(grep -c '^  table:10000 ' err)" = 4999 ]

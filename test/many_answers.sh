#!/bin/sh
# Runs the built program, $PROGRAM, on whole tables of scores, such as a spreadsheet would give.
# A run takes under a second, and would take far longer if it compared every two answers.
set -eu
. "$(dirname "$0")/helpers.sh"

printf 'formula f\ninput a 0..99999\nstart with a, halve, round {down | up}\n' > game

# Takes a number of lines, and awk statements that set `a` and `score` for line `n`.
write_table() {
  awk "BEGIN { for (n = 0; n < $1; n++) { $2; print \"f: a=\" a \" => \" score } }" > table
}

every_command_exits() {
  write_table 100000 "$2"
  for command in 'readings game' 'questions game' 'ask game --save' 'rule --json game' 'rule game'; do
    expect_exit "$1" $command table
  done
}

# These tables fit, fit no reading at all, and give each situation two scores.
every_command_exits 0 'a = n; score = int(a / 2)'
[ "$(grep -c 'answered at table:' out)" = 100000 ]
every_command_exits 1 'a = n; score = -1'
[ "$(grep -c '^  table:' err)" = 100000 ]
every_command_exits 1 'a = int(n / 2); score = n'
[ "$(grep -c '^  table:' err)" = 100000 ]

# The first half of this one fits both readings, and the rest take turns between them.
every_command_exits 1 'late = n >= 50000; a = 2 * n % 100000 + late; score = int((a + n % 2) / 2)'
[ "$(grep -o '^  table:[0-9]*' err | sort -u | wc -l)" -eq 50000 ]

# One slip, in the last line, clashes with every other odd number.
write_table 10000 'a = n; score = int(a / 2) + (a == 9999)'
expect_exit 1 rule game table
[ "$(grep -c '^  table:10000 ' err)" = 4999 ]

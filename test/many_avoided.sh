#!/bin/sh
# Runs each command of the built program, $PROGRAM, on a million situations, most of them avoided.
# Two of the readings differ only in the very last one, which is avoided too.
set -eu
. "$(dirname "$0")/helpers.sh"

cat > game <<'END'
formula f
  input players 1..100
  input tied 1..100
  input prize 0..99
  avoid tied > players
  avoid prize < 50 or tied = 100
  start with prize / tied, round {down | up}
  maybe: if players + tied + prize = 299: add 5
END

run readings game | grep -q '^f: 4 readings, 4 distinct over 1,000,000 situations$'

run questions game | grep '^f: ' > blanks
diff - blanks <<'END'
f: players=2 tied=2 prize=51 => ?
f: players=100 tied=100 prize=99 => ?
END

printf 'skip\n26\n1\n' | run ask game --save saved > asked
diff - saved <<'END'
f: players=3 tied=2 prize=51 => 26
f: players=100 tied=100 prize=99 => 1
END

run rule game saved | sed '1,/why$/d' | tr -s ' ' > cases
diff - cases <<'END'
 3 2 51 26 answered at saved:1
 100 100 99 1 answered at saved:2
 2 2 51 26 readings differ here
 1 1 99 99 ends of the ranges
END

# Here just two situations can come up, and neither is an end of the ranges.
cat > game <<'END'
formula g
  input a 0..999
  input b 0..999
  avoid a + b != 1997
  start with a - b
END

run rule game | sed '1,/why$/d' | tr -s ' ' > cases
echo ' 998 999 -1 smallest situation' | diff - cases

echo 'avoid a != b' >> game
run rule game --json 2> err | grep -q '"tests": \[\]'
grep -q '^g: every situation is avoided' err

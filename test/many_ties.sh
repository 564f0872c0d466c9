#!/bin/sh
# Runs each command of the built program, $PROGRAM, on twenty tied formulas, each with at least 200
# readings and 1,000 situations. Their conventions have 1,024 settings, and the versions are far too
# many to list. The designer's answers come from the shell's own arithmetic.
set -eu
. "$(dirname "$0")/helpers.sh"

{
  printf 'convention usual = ?\nconvention money = ?\n'
  for n in 0 1 2 3; do echo "convention bonus$n = {before | after}"; done
  for n in $(seq 1 20); do
    cat <<END
formula f$n
  input a -4..5
  input b 0..9
  input c 0..9
  start with round(a / 2, usual) + round((b + $n) / 4, money)
  {bonus$((n % 4)): add c, double | double, add c}
  maybe: at most $n
END
  done
} > game

# This designer drops fractions, adds each bonus first, and caps the odd formulas.
designer_score() {
  eval "$2"
  score=$(((a / 2 + (b + $1) / 4 + c) * 2))
  if [ $(($1 % 2)) = 1 ] && [ "$score" -gt "$1" ]; then score=$1; fi
  echo "$score"
}

run readings game > listed
[ "$(grep -c '^f[0-9]*: 256 readings, .* over 1,000 situations$' listed)" = 20 ]

run questions game > sheet
sed -n 's/^f\([0-9]*\): \(.*\) => ?$/\1 \2/p' sheet | while read -r n situation; do
  echo "f$n: $situation => $(designer_score "$n" "$situation")"
done > answers

run rule game answers > rule
[ "$(grep -c 'The convention `usual` is toward_zero\.$' rule)" = 20 ]
[ "$(grep -c 'The convention `bonus.` is before\.$' rule)" = 20 ]
[ "$(grep -c ' at most ' rule)" = 10 ]

# This replies to each question as it comes.
mkfifo replies
run ask game --save saved < replies | while read -r first second rest; do
  case "$first $rest" in
    f*': distinct readings'*) n=${first#f} n=${n%:} situation= ;;
    [abc]': ') situation="$situation ${first%:}=$second" ;;
    'It be:') designer_score "$n" "$situation" ;;
  esac
done > replies
run rule game saved > asked_rule
[ "$(grep '^    [0-9]\. ' asked_rule)" = "$(grep '^    [0-9]\. ' rule)" ]

# Alone, this fits a reading that rounds up.
grep -v '^f20:' answers > others
echo 'f20: a=1 b=0 c=0 => 12' > late
code=0
run rule game others late > out 2> err || code=$?
[ "$code" = 1 ]
[ ! -s out ]
grep -q '^    late:1 .* => 12$' err
grep -q '^    others:1 ' err

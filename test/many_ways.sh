#!/bin/sh
# Runs the built program, $PROGRAM, on formulas at and over the limit of 500,000 ways. A refusal
# takes under a second, and would take minutes if every step were visited once for each way.
set -eu
. "$(dirname "$0")/helpers.sh"

repeat() { awk -v line="$2" "BEGIN { for (n = 0; n < $1; n++) print line }"; }

every_command_refuses() {
  for command in readings questions 'ask --save saved' rule 'rule --json'; do
    expect_exit 2 $command game
    expect_text err "$1: .*500,000"
    [ ! -s out ]
    [ ! -e saved ]
  done
}

five='{nothing | nothing | nothing | nothing | nothing}'
two='{nothing | nothing}'
exactly="$five, $five, $five, $five, $five, $five, $two, $two, $two, $two, $two"
cat > game <<END
formula just_allowed
  start with 1
  $exactly
formula one_more
  start with 1
  maybe: $exactly
END

every_command_refuses one_more
"$PROGRAM" readings game --formula just_allowed > out 2> err
diff - out <<'END'
just_allowed: 1 reading, 1 distinct over 1 situation
   1. start with 1
END

# These repeat one step, so that few readings differ, and a run that isn't refused stays small.
{ printf 'formula long_order\nany order\n'; repeat 20000 halve; echo end; } > game
every_command_refuses long_order
{ echo 'formula many_choices'; repeat 20000 'maybe: halve'; } > game
every_command_refuses many_choices
{ echo 'formula many_steps'; repeat 19 'maybe: add 1'; repeat 20000 'add 1'; } > game
every_command_refuses many_steps
{
  printf 'formula many_links\nrounding usual = {up | up}\n'
  repeat 18 'maybe: round usual'
  repeat 20000 'round usual'
} > game
every_command_refuses many_links

# Prints a formula with 60 named roundings, which each use the one before twice. $1 may link them.
chain() {
  printf 'formula chain\nrounding r0 = {down | up}\n'
  for n in $(seq 1 60); do echo "rounding r$n = {$1 r$((n - 1)) | r$((n - 1))}"; done
}

{ chain ''; repeat 20000 'round r60'; } > game
every_command_refuses chain
{ chain ''; echo halve; } > game
timeout 20 "$PROGRAM" readings game | grep -q '^chain: 1 reading,'
{ chain x:; echo 'round r60'; } > game
timeout 20 "$PROGRAM" readings game | grep -q '^chain: 2 readings,'

#!/bin/sh
# Tests the output and exit codes of the built program, $PROGRAM. It runs in an empty folder.
set -eu
. "$(dirname "$0")/helpers.sh"

printf 'formula half\ninput fish 0..9\nstart with fish, halve, round ?\n' > game
expect_exit 0 readings game
expect_text out 'half: 8 readings, 3 distinct over 10 situations'

expect_exit 2 readings missing
expect_text err 'no such file or folder'

expect_exit 0 --help
expect_text out usage

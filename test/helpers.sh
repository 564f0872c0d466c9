# The helpers that the other scripts share. This has no #! line, so it isn't run as a test.

# Runs the built program, and stops it after a minute.
run() { timeout 60 "$PROGRAM" "$@"; }

# Runs the built program with no input for at most 20 seconds, saves what it prints in the files out
# and err, and checks its exit code.
expect_exit() {
  expected_code=$1
  shift
  code=0
  timeout 20 "$PROGRAM" "$@" < /dev/null > out 2> err || code=$?
  if [ "$code" != "$expected_code" ]; then
    echo "$*: expected exit code $expected_code, but got $code: $(head -n 5 err)"
    exit 1
  fi
}

expect_text() {
  grep -q -- "$2" "$1" || { echo "expected '$2' in $1, but got: $(head -n 5 "$1")"; exit 1; }
}

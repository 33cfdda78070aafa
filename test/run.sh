#!/bin/sh
# Tests the output and exit codes of the built program, $PROGRAM. It runs in an empty folder.
set -eu

# Runs a command, saves what it prints in the files out and err, and checks its exit code.
expect_exit() {
  expected_code=$1
  shift
  code=0
  "$@" > out 2> err || code=$?
  if [ "$code" != "$expected_code" ]; then
    echo "$*: expected exit code $expected_code, but got $code: $(cat err)"
    exit 1
  fi
}

expect_text() {
  grep -qF -- "$2" "$1" || { echo "expected '$2' in $1, but got: $(cat "$1")"; exit 1; }
}

expect_exit 0 "$PROGRAM" simplify --bits 64 '(x | y) + (x & y)'
echo 'x + y' | diff - out

expect_exit 0 "$PROGRAM" compare --bits 64 '(x | y) + (x & y)' 'x + y'
expect_text out 'same for every 64-bit input'

expect_exit 1 "$PROGRAM" compare --bits 64 'x | y' 'x + y'
expect_text out 'the second gives 2'

expect_exit 2 "$PROGRAM" compare --bits 64 'x * y' 'y * x'
expect_text err 'outside the method'

expect_exit 0 "$PROGRAM" --help
expect_text out usage

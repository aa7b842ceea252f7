#!/bin/sh
# Runs the built program, $PROGRAM, with the real C library, on the example.
set -eu
example=$(dirname "$0")/../example

# Runs a command, saves what it prints in the files out and err, and checks its exit code.
expect_exit() {
  expected_code=$1
  shift
  code=0
  "$@" > out 2> err || code=$?
  if [ "$code" != "$expected_code" ]; then
    echo "$*: expected exit code $expected_code, but got $code: $(cat err)"
    exit 1
  fi
}

expect_exit 1 "$PROGRAM" "$example"
diff "$example/report.txt" out

expect_exit 2 "$PROGRAM" missing
grep -q 'no such file or folder' err

expect_exit 3 sh -c '"$PROGRAM" "$1" > /dev/full' sh "$example"

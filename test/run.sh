#!/bin/sh
# Tests the output and exit codes of the built program, $PROGRAM. It runs in an empty folder.
set -eu

# Runs a command, saves what it prints in the files out and err, and checks its exit code.
expect_exit() {
  expected_code=$1
  shift
  code=0
  "$@" > out 2> err || code=$?
  if [ "$code" != "$expected_code" ]; then
    echo "$*: expected exit code $expected_code, but got $code: $(cat err)"
    exit 1
  fi
}

expect_text() {
  grep -qF -- "$2" "$1" || { echo "expected '$2' in $1, but got: $(cat "$1")"; exit 1; }
}

expect_exit 0 "$PROGRAM" make league --seasons 5 --games 10
expect_exit 0 "$PROGRAM" actions league
expect_text out corner-pass

expect_exit 0 "$PROGRAM" find league screen drive corner-pass --within 4s --without switch
expect_text out 'Points per possession'

expect_exit 2 "$PROGRAM" find league dunk
expect_text err 'has to be one of'

expect_exit 1 "$PROGRAM" actions missing
expect_text err 'no such file or folder'

expect_exit 0 "$PROGRAM" --help
expect_text out usage

#!/bin/sh
# Tests the output and exit codes of the built program, $PROGRAM. It runs in an empty folder.
set -eu

# Runs a command, saves what it prints in the files out and err, and checks its exit code.
expect_exit() {
  expected_code=$1
  shift
  code=0
  "$@" > out 2> err || code=$?
  if [ "$code" != "$expected_code" ]; then
    echo "$*: expected exit code $expected_code, but got $code: $(cat err)"
    exit 1
  fi
}

expect_text() {
  grep -qF -- "$2" "$1" || { echo "expected '$2' in $1, but got: $(cat "$1")"; exit 1; }
}

expect_exit 0 "$PROGRAM" make league --seasons 5 --games 10
expect_exit 0 "$PROGRAM" actions league
expect_text out corner-pass

expect_exit 0 "$PROGRAM" find league screen drive corner-pass --within 4s --without switch
expect_text out 'Points per possession'

# The cores share the making of a file, and the bar that a match has to beat.
for cores in 1 3 8; do
  expect_exit 0 env STET_CORES=$cores "$PROGRAM" make "many$cores" --seasons 140 --games 50
  cmp many1 "many$cores"
  expect_exit 0 env STET_CORES=$cores "$PROGRAM" find many1 screen pass drive --top 300
  mv out "top$cores"
  cmp top1 "top$cores"
done

expect_exit 1 "$PROGRAM" make missing/league --seasons 40
expect_text err 'no such file or folder'

# The cores that have begun to play are stopped when FILE is refused.
echo 'not seasons' > notes
expect_exit 1 "$PROGRAM" make notes --seasons 140
expect_text err "notes isn't a file of seasons"
expect_text notes 'not seasons'

expect_exit 2 "$PROGRAM" find league dunk
expect_text err 'has to be one of'

expect_exit 1 "$PROGRAM" actions missing
expect_text err 'no such file or folder'

expect_exit 1 sh -c '"$PROGRAM" find league pass pass --all > /dev/full'
expect_text err 'standard output'

expect_exit 0 "$PROGRAM" --help
expect_text out usage

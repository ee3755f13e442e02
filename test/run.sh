#!/bin/sh
# Tests the output and exit codes of the built program, $PROGRAM. It runs in an empty folder.
set -eu

# Runs a command, saves what it prints in the files out and err, and checks its exit code.
expect_exit() {
  expected_code=$1
  shift
  code=0
  "$@" > out 2> err || code=$?
  if [ "$code" != "$expected_code" ]; then
    echo "$*: expected exit code $expected_code, but got $code: $(cat err)"
    exit 1
  fi
}

expect_text() {
  grep -qF -- "$2" "$1" || { echo "expected '$2' in $1, but got: $(cat "$1")"; exit 1; }
}

printf 'run,stop,on,off\nam,Elm,1,0\nam,Oak,0,1\n' > counts.csv
expect_exit 0 "$PROGRAM" counts.csv --from Elm --to Oak
expect_text out 'Smallest possible: 1'

expect_exit 2 "$PROGRAM" missing --from Elm --to Oak
expect_text err 'no such file or folder'

# A report that didn't fit on the disk mustn't pass for a whole one.
if [ -c /dev/full ]; then
  expect_exit 3 sh -c '"$PROGRAM" counts.csv --from Elm --to Oak > /dev/full'
  expect_text err 'the output is incomplete'
  expect_exit 3 sh -c '"$PROGRAM" counts.csv --from Elm --to Oak --csv > /dev/full'
  expect_text err 'the output is incomplete'
fi

expect_exit 0 "$PROGRAM" --help
expect_text out usage

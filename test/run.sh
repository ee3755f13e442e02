#!/bin/sh
# Tests the output and exit codes of the built program, $PROGRAM. It runs in an empty folder.
set -eu

# Runs a command, saves what it prints in the files out and err, and checks its exit code.
expect_exit() {
  expected_code=$1
  shift
  code=0
  "$@" > out 2> err || code=$?
  if [ "$code" != "$expected_code" ]; then
    echo "$*: expected exit code $expected_code, but got $code: $(cat err)"
    exit 1
  fi
}

expect_text() {
  grep -qF -- "$2" "$1" || { echo "expected '$2' in $1, but got: $(cat "$1")"; exit 1; }
}

printf 'run,stop,on,off\nam,Elm,1,0\nam,Oak,0,1\n' > counts.csv
expect_exit 0 "$PROGRAM" counts.csv --from Elm --to Oak
expect_text out 'Smallest possible: 1'

expect_exit 2 "$PROGRAM" missing --from Elm --to Oak
expect_text err 'no such file or folder'

# A report that didn't fit on the disk mustn't pass for a whole one.
if [ -c /dev/full ]; then
  expect_exit 3 sh -c '"$PROGRAM" counts.csv --from Elm --to Oak > /dev/full'
  expect_text err 'the output is incomplete'
  expect_exit 3 sh -c '"$PROGRAM" counts.csv --from Elm --to Oak --csv > /dev/full'
  expect_text err 'the output is incomplete'
fi

# With --csv, there are no rows, or even a header, unless the warnings were written in full.
expect_no_rows() {
  expect_exit 3 "$@"
  [ ! -s out ] || { echo "$*: printed this without its warnings: $(cat out)"; exit 1; }
}

printf 'run,stop,on,off\npm,Elm,9,0\npm,Oak,0,1\n' > all_aside.csv
{ cat counts.csv; seq 50000 | sed 's/$/,Elm,9,0/'; } > many_aside.csv
rows='"$PROGRAM" --from Elm --to Oak --csv'
if [ -c /dev/full ]; then
  expect_no_rows sh -c "$rows many_aside.csv --max-repair 2 2> /dev/full"
  expect_no_rows sh -c "$rows all_aside.csv --max-repair 2 2> /dev/full"
  expect_no_rows sh -c "$rows all_aside.csv 2> /dev/full"  # It only warns of other repairs.
  expect_exit 0 sh -c "$rows counts.csv 2> /dev/full"
  expect_text out 'am,,1,1,1'
fi

expect_no_rows sh -c "$rows all_aside.csv 2>&-"

# These take the start of the warnings, and lose the rest.
expect_no_rows sh -c "ulimit -f 1; $rows many_aside.csv --max-repair 2"
mkfifo pipe
head -n 1 pipe > first_line &
expect_no_rows sh -c "$rows many_aside.csv --max-repair 2 2> pipe"
wait
expect_text first_line 'Set aside'

expect_exit 0 "$PROGRAM" --help
expect_text out usage

#!/bin/sh
# Tests the output and exit codes of the built program, $PROGRAM. It runs in an empty folder.
set -eu

# Runs a command, saves what it prints in the files out and err, and checks its exit code.
expect_exit() {
  expected_code=$1
  shift
  code=0
  "$@" > out 2> err || code=$?
  if [ "$code" != "$expected_code" ]; then
    echo "$*: expected exit code $expected_code, but got $code: $(cat err)"
    exit 1
  fi
}

expect_text() {
  grep -qF -- "$2" "$1" || { echo "expected '$2' in $1, but got: $(cat "$1")"; exit 1; }
}

printf 'hour,segment,kind,start,length,min,max\n6,News,news,0:00,5:00,,\n' > plan.csv
expect_exit 1 "$PROGRAM" plan.csv
expect_text err 'the 06:00 hour is impossible'

printf '6,Music,music,,,10:00,\n' >> plan.csv
expect_exit 0 "$PROGRAM" plan.csv --text
expect_text out '55:00'

expect_exit 0 "$PROGRAM" plan.csv -o clock.svg
expect_text clock.svg '</svg>'

mkdir logs
echo kept > logs/mon.csv
ln -s logs/mon.csv latest.svg
expect_exit 2 "$PROGRAM" plan.csv -o latest.svg
expect_text err logs/mon.csv
expect_text logs/mon.csv kept

ln -s /dev/stdout screen
expect_exit 0 "$PROGRAM" plan.csv -o screen
expect_text out '</svg>'

expect_exit 2 "$PROGRAM" missing
expect_text err 'no such file or folder'

expect_exit 0 "$PROGRAM" --help
expect_text out usage

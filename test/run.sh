#!/bin/sh
# Tests the output and exit codes of the built program, $PROGRAM. It runs in an empty folder.
set -eu

# Runs a command, saves what it prints in the files out and err, and checks its exit code.
expect_exit() {
  expected_code=$1
  shift
  code=0
  "$@" > out 2> err || code=$?
  if [ "$code" != "$expected_code" ]; then
    echo "$*: expected exit code $expected_code, but got $code: $(cat err)"
    exit 1
  fi
}

expect_text() {
  grep -qF -- "$2" "$1" || { echo "expected '$2' in $1, but got: $(cat "$1")"; exit 1; }
}

screen() { "$PROGRAM" --tickets tickets.csv --cables cables.csv --coverage coverage.csv; }
screen_to_full_disk() { screen > /dev/full; }

cp "$(dirname "$0")"/../example/*.csv .
expect_exit 0 screen
expect_text out '6 tickets: 1 clear, 3 locate, 2 review'

if [ -w /dev/full ]; then
  expect_exit 3 screen_to_full_disk
  expect_text err 'the report is incomplete'
fi

rm cables.csv
expect_exit 2 screen
expect_text err 'cables.csv: no such file or folder'

expect_exit 0 "$PROGRAM" --help
expect_text out usage
expect_text out 'optionally buffer'
expect_text out '--margin DISTANCE'
expect_text out '--only ID'

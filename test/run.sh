#!/bin/sh
# Tests the output and exit codes of the built program, $PROGRAM. It runs in an empty folder.
set -eu

# Runs a command, saves what it prints in the files out and err, and checks its exit code.
expect_exit() {
  expected_code=$1
  shift
  code=0
  "$@" > out 2> err || code=$?
  if [ "$code" != "$expected_code" ]; then
    echo "$*: expected exit code $expected_code, but got $code: $(cat err)"
    exit 1
  fi
}

expect_text() {
  grep -qF -- "$2" "$1" || { echo "expected '$2' in $1, but got: $(cat "$1")"; exit 1; }
}

example=$(dirname "$0")/../example

bill() {
  "$PROGRAM" --prices "$example/prices.csv" --commitments "$example/commitments.csv" \
    --from 2026-12-01T00:00:00Z --to 2026-12-01T02:00:00Z "$@"
}

expect_exit 0 bill --usage "$example/usage.csv"
expect_text out '(all teams)      22.00       4.00  9.30      2.70    3.60  19.60              1.30'

expect_exit 1 bill --usage "$example/prices.csv"
expect_text err "prices.csv:2: hour: there's no column with this name (no field matches"

expect_exit 2 bill --usage missing
expect_text err 'no such file or folder'

expect_exit 0 "$PROGRAM" --help
expect_text out --commitments

#!/bin/sh
# Tests the output and exit codes of the built program, $PROGRAM. It runs in an empty folder.
set -eu

# Runs a command, saves what it prints in the files out and err, and checks its exit code.
expect_exit() {
  expected_code=$1
  shift
  code=0
  "$@" > out 2> err || code=$?
  if [ "$code" != "$expected_code" ]; then
    echo "$*: expected exit code $expected_code, but got $code: $(cat err)"
    exit 1
  fi
}

expect_text() {
  grep -qF -- "$2" "$1" || { echo "expected '$2' in $1, but got: $(cat "$1")"; exit 1; }
}

mkdir -p sales/day=2027-01-05/region=eu
printf 'id\n1\n2\n' > sales/day=2027-01-05/region=eu/a.csv
expect_exit 0 "$PROGRAM" plan sales --by region,month:day
expect_text out 'region=eu/month=2027-01/day=2027-01-05,a.csv (2 rows)'

expect_exit 0 "$PROGRAM" --help
expect_text out usage

#!/bin/sh
# Tests the output and exit codes of the built program, $PROGRAM. It runs in an empty folder.
set -eu
examples=$(dirname "$0")/../examples

expect_exit() {
  expected_code=$1
  shift
  code=0
  "$@" 2> err || code=$?
  if [ "$code" != "$expected_code" ]; then
    echo "$*: expected exit code $expected_code, but got $code: $(cat err)" >&2
    exit 1
  fi
}

expect_exit 0 "$PROGRAM" "$examples/sales.csv" --penalty 0.1 > out
diff "$examples/report.txt" out

expect_exit 0 "$PROGRAM" "$examples/roll.csv" --penalty 0.1 --by neighbourhood \
  --assessed assessed_value --sales 'sale_year >= 2025' > out
diff "$examples/roll_report.txt" out

head -n 4 "$examples/sales.csv" > three.csv
expect_exit 1 "$PROGRAM" three.csv --penalty 0 > out
test ! -s out

expect_exit 2 "$PROGRAM" missing.csv --penalty 1

if [ -w /dev/full ]; then
  expect_exit 3 "$PROGRAM" "$examples/sales.csv" --penalty 1 > /dev/full
fi

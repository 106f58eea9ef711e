#!/bin/sh
# Tests the output and exit codes of the built program, $PROGRAM. It runs in an empty folder.
set -eu

# Runs a command, saves what it prints in the files out and err, and checks its exit code.
expect_exit() {
  expected_code=$1
  shift
  code=0
  "$@" > out 2> err || code=$?
  if [ "$code" != "$expected_code" ]; then
    echo "$*: expected exit code $expected_code, but got $code: $(cat err)"
    exit 1
  fi
}

expect_text() {
  grep -qF -- "$2" "$1" || { echo "expected '$2' in $1, but got: $(cat "$1")"; exit 1; }
}

example=$(dirname "$0")/../example

on_example() {
  "$PROGRAM" "$@" "$example/reports.csv" --chart "$example/chart.json" \
    --boats "$example/boats.csv" --from 2027-01-04 --to 2027-01-06
}

expect_exit 0 on_example statement
diff "$example/statement.txt" out

# README.md shows one boat's statement in full.
expect_exit 0 on_example statement --boat Måken
sed -n '/^    Måken, /,/^    Total /p' "$example/../README.md" | sed 's/^    //' | diff - out

expect_exit 0 "$PROGRAM" silences "$example/reports.csv" --chart "$example/chart-with-duty.json" \
  --boats "$example/boats.csv" --excuses "$example/excuses.csv" --from 2027-01-04 --to 2027-01-06
diff "$example/silences.txt" out

expect_exit 0 "$PROGRAM" statement "$example/reports.csv" --chart "$example/chart-with-top-up.json" \
  --boats "$example/boats.csv" --boat Måken --from 2027-01-04 --to 2027-01-06
diff "$example/top-up.txt" out

expect_exit 2 on_example statement missing.csv
expect_text err 'no such file or folder'

expect_exit 0 "$PROGRAM" --help
expect_text out usage

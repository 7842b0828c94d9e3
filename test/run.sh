#!/bin/sh
# Tests the output and exit codes of the built program, $PROGRAM. It runs in an empty folder.
set -eu

# Runs a command, saves what it prints in the files out and err, and checks its exit code.
expect_exit() {
  expected_code=$1
  shift
  code=0
  "$@" > out 2> err || code=$?
  if [ "$code" != "$expected_code" ]; then
    echo "$*: expected exit code $expected_code, but got $code: $(cat err)"
    exit 1
  fi
}

expect_text() {
  grep -qF -- "$2" "$1" || { echo "expected '$2' in $1, but got: $(cat "$1")"; exit 1; }
}

expect_exit 0 "$PROGRAM" --pages 1000
expect_text out 'Rate 8/9: 2,048 bits of data and 256 of parity'

expect_exit 2 "$PROGRAM" --page-bits 4352 --weight 3 --rate 65/68
expect_text err 'found no code of rate 65/68 without four-cycles'

# The first code can be built, but not even the CSV's first line is printed.
expect_exit 2 "$PROGRAM" --csv --page-bits 8192 --rate 1/2 --rate 31/32
expect_text err 'found no code of rate 31/32 without four-cycles'
diff /dev/null out

expect_exit 0 "$PROGRAM" --help
expect_text out usage
expect_text out 'holocode --search --snr 10'
expect_text out 'holocode --csv --rate 3/4'

#!/bin/sh
# The CSV has a line for each row of the report, with that row's numbers, on any number of threads.
set -eu

# Some of these levels stop early, some have silent failures, and some have no failures at all.
study() {
  "$PROGRAM" --page-bits 896 --rate 3/4 --rate 1/2 --weight 2 --blur 0.08 --snr 9.25 \
    --from 8 --to 12 --step 1 --pages 5003 --failures 37 "$@"
}

# Retypes the report's tables, as a designer would.
study --threads 1 | tr -d , | awk -v OFS=, '
  function number(cell) { return cell == "-" ? "" : cell }
  /^Codes:/ { weight = $5 }
  /girth/ { data = $3; parity = $8 }
  $1 ~ /^[0-9]+\.[0-9][0-9]$/ && $2 ~ /^[0-9]+$/ {
    low = $6 == "under" ? "" : $6
    print data, parity, weight, $1, $2, $3, $4, number($5), low, $(NF - 1), number($NF)
  }' > expected

[ "$(wc -l < expected)" -eq 12 ] || { echo "expected 12 rows, but got: $(cat expected)"; exit 1; }
grep -q ',5003,0,0,' expected || { echo "no level was free of failures"; exit 1; }

for threads in 1 2 3 8; do
  STET_CORES=$threads study --csv --threads $threads > out
  tail -n +2 out | diff expected -
done

#!/bin/sh
# Each row of a search can be checked by an ordinary run, on any number of threads.
set -eu

others="--page-bits 896 --blur 0.08 --iterations 12 --seed 7 --target 0.02 --step 0.15 --shifts"

search() { "$PROGRAM" --search $others --snr 7.8 --pages 53 --failures 3 "$@"; }

# Takes a rate, a weight, a level and a round's scale.
ordinary() {
  "$PROGRAM" $others --rate "$1" --weight "$2" --snr "$3" --from "$3" --to "$3" \
    --pages $((53 * $4)) --failures $((3 * $4))
}

# Takes a rate, a weight, a level, and the row's pages, failures and silent failures.
check_row() {
  pages=$(echo "$4" | tr -d ,)
  for scale in 1 10 100; do
    if [ "$pages" -le $((53 * scale)) ] && [ "$5" -le $((3 * scale)) ]; then break; fi
  done

  echo $scale >> scales
  ordinary "$1" "$2" "$3" $scale > out
  grep -E "^ +$3 +$4 +$5 +$6 " out || { echo "expected $*, but got: $(cat out)"; exit 1; }
}

shifts() { grep -E '^( +([0-9]+|-)){14}$' "$1"; }

search --threads 1 > report
for threads in 2 3 8; do
  STET_CORES=$threads search --threads $threads > out
  diff report out
done

grep -E '^ +[0-9]+/' report > rows
while read -r rate weight pages failed silent _; do
  check_row "$rate" "$weight" 7.80 "$pages" "$failed" "$silent"
done < rows

code=$(sed -n 's/^Recommended: rate \(.*\): .* weight \(.\)\.$/\1 \2/p' report)
grep -E '^ +[0-9]+\.' report > rows
while read -r level pages failed silent _; do
  check_row $code "$level" "$pages" "$failed" "$silent"
done < rows

# The last ordinary run was of the recommended code.
shifts report > expected
shifts out | diff expected -

[ "$(sort -nu scales | tr '\n' ' ')" = "1 10 100 " ] || { echo "a round wasn't checked"; exit 1; }

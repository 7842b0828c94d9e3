#!/bin/sh
# One seed gives the same report on any number of threads. Only the built program uses real ones.
set -eu

# Some of these levels stop early, in the middle of a batch, and some run to their last page.
study() {
  "$PROGRAM" --rate 3/4 --rate 5/6 --weight 3 --from 8.5 --to 10 --pages 5003 --failures 37 "$@"
}

study --threads 1 > expected
for threads in 2 3 8; do
  STET_CORES=$threads study --threads $threads > out
  diff expected out
done

study --seed 2 > out
if [ "$(grep -v seed expected)" = "$(grep -v seed out)" ]; then
  echo "another seed gave the same counts"
  exit 1
fi

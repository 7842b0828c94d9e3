#!/bin/sh
# Finds a real floor, which takes millions of pages. Run it with PROGRAM set to an optimized build.
set -eu

"$PROGRAM" --rate 1/2 --weight 3 --snr 7.5 --from 6.5 --to 7.5 --step 0.25 --pages 1000000 |
  grep -A1 'Floor at'

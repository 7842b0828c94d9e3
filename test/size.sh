#!/bin/sh
# Runs as many pages as the spec speaks of, and then the largest page.
set -eu

"$PROGRAM" --rate 3/4 --snr 10 --from 10 --to 10 --pages 50000 > out
grep -E '^ +10.00 +50,000 +0 +0 ' out
grep -F 'Recommended: rate 3/4' out

"$PROGRAM" --rate 1/2 --page-bits 32768 --snr 8 --from 8 --to 8 --pages 200 --target 0.1 > out
grep -F 'Recommended: rate 1/2: 16,384 bits of data' out

"$PROGRAM" --csv --page-bits 32768 --rate 1/2 --snr 8 --from 8 --to 8 --pages 200 > out
grep -Fx '16384,16384,4,8.00,200,0,0,,,1.83e-02,' out

# This is the most levels that a sweep can have.
"$PROGRAM" --csv --page-bits 512 --rate 1/2 --from 0 --to 30 --step 0.01 --pages 1 > out
[ "$(wc -l < out)" -eq 3002 ]

"$PROGRAM" --search --page-bits 32768 --snr 13 --pages 200 --target 0.01 > out
grep -F 'Search: 1,524 candidates of 32,768 bits' out
grep -F 'Margin: ' out

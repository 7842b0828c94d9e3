#!/bin/sh
# The built program gives exactly these reports of a search.
set -eu

# Takes the search's options, and reads the report to expect.
expect_report() {
  "$PROGRAM" --search "$@" > out < /dev/null
  diff - out
}

# The default search finds a leaner code than the default sweep does.
expect_report <<END
Crystal: 10.00 dB with blur 0.05, so 2.04e-02 of its bits are misread
Search: 96 candidates of 2,304 bits, seed 1
Decoder: layered min-sum, up to 20 iterations
"Silent" failures are wrong codewords that the decoder called good.

Target: at most 1.00e-04 of pages fail at 10.00 dB
   rate  weight      pages  failed  silent      joint 95% bounds  target
  11/12       3        105     100       0  8.24e-01 to 9.96e-01  missed
    8/9       3        276     100       1  2.58e-01 to 4.77e-01  missed
    8/9       4        291     100       0  2.43e-01 to 4.54e-01  missed
  31/36       3      3,944     100       3  1.69e-02 to 3.62e-02  missed
  31/36       4      9,802     100       0  6.81e-03 to 1.46e-02  missed
  31/36       5      2,573     100       0  2.61e-02 to 5.52e-02  missed
    5/6       3    100,000      49       0  2.69e-04 to 8.10e-04  missed
    5/6       4  1,000,000      39       0  1.97e-05 to 6.83e-05     met
    5/6       5    100,000      25       0  1.04e-04 to 4.97e-04  missed

Recommended: rate 5/6: 1,920 bits of data and 384 of parity, weight 4.

Margin: 0.00 dB, down to 10.00 dB
  SNR dB      pages  failed  silent      joint 95% bounds  target
    9.90  1,000,000     184       1  1.37e-04 to 2.41e-04  missed
END

# The smaller share of failures wins, and only that code's shifts are printed.
expect_report --page-bits 1024 --snr 9.5 --target 1e-3 --pages 2000 --shifts <<END
Crystal: 9.50 dB with blur 0.05, so 2.76e-02 of its bits are misread
Search: 36 candidates of 1,024 bits, seed 1
Decoder: layered min-sum, up to 20 iterations
"Silent" failures are wrong codewords that the decoder called good.

Target: at most 1.00e-03 of pages fail at 9.50 dB
   rate  weight    pages  failed  silent      joint 95% bounds  target
  13/16       3    2,000      58       0  1.76e-02 to 4.45e-02  missed
    3/4       3  200,000      33       2  8.26e-05 to 2.92e-04     met
    3/4       4   20,000       0       0        under 4.19e-04     met

Recommended: rate 3/4: 768 bits of data and 256 of parity, weight 4.
   1  0  -  - 48 62 57 28 37 58 47 56 53 11 53 55
   -  0  0  - 16  2 58  7 51  3 14  7 26 51 44 33
   0  -  0  0  8 37 34 53 21  0 44 60 27 62 25 19
   1  -  -  0  0  8 23 51 55 61 34 48 43 58 54 46

Margin: 0.30 dB, down to 9.20 dB
  SNR dB    pages  failed  silent      joint 95% bounds  target
    9.40   20,000       1       0  1.15e-08 to 5.43e-04     met
    9.30   20,000       1       0  1.15e-08 to 5.43e-04     met
    9.20   20,000       1       0  1.15e-08 to 5.43e-04     met
    9.10  200,000     253       0  1.00e-03 to 1.57e-03  missed
END

# A tie goes to the lightest, and a margin with no level to try has no table.
expect_report --page-bits 1024 --snr 10.5 --target 1e-3 --pages 2000 --step 11 \
  --rate 1/2 --rate 3/4 --rate 12/16 <<END
Crystal: 10.50 dB with blur 0.05, so 1.47e-02 of its bits are misread
Search: 5 candidates of 1,024 bits, seed 1
Decoder: layered min-sum, up to 20 iterations
"Silent" failures are wrong codewords that the decoder called good.

Target: at most 1.00e-03 of pages fail at 10.50 dB
  rate  weight   pages  failed  silent  joint 95% bounds  target
   3/4       3  20,000       0       0    under 3.20e-04     met
   3/4       4  20,000       0       0    under 3.20e-04     met

Recommended: rate 3/4: 768 bits of data and 256 of parity, weight 3.

Margin: 0.00 dB, down to 10.50 dB
END

# The search goes on past a candidate with no code.
expect_report --page-bits 8192 --snr 13 --target 0.01 --pages 200 --step 0.25 --threads 1 <<END
Crystal: 13.00 dB with blur 0.05, so 1.68e-03 of its bits are misread
Search: 372 candidates of 8,192 bits, seed 1
Decoder: layered min-sum, up to 20 iterations
"Silent" failures are wrong codewords that the decoder called good.

Target: at most 1.00e-02 of pages fail at 13.00 dB
     rate  weight  pages  failed  silent      joint 95% bounds   target
  125/128       3      -       -       -                     -  no code
    31/32       3  2,000       1       0  1.12e-08 to 6.67e-03      met
    31/32       4      -       -       -                     -  no code

Recommended: rate 31/32: 7,936 bits of data and 256 of parity, weight 3.

Margin: 0.50 dB, down to 12.50 dB
  SNR dB   pages  failed  silent      joint 95% bounds  target
   12.75   2,000       1       0  1.12e-08 to 6.67e-03     met
   12.50  20,000      58       5  1.59e-03 to 4.79e-03     met
   12.25   2,000      46       0  1.17e-02 to 3.99e-02  missed
END

# It also goes on past one that stays undecided.
expect_report --weight 4 --snr 9.6 --target 0.015 --pages 30 --failures 5 <<END
Crystal: 9.60 dB with blur 0.05, so 2.60e-02 of its bits are misread
Search: 32 candidates of 2,304 bits, seed 1
Decoder: layered min-sum, up to 20 iterations
"Silent" failures are wrong codewords that the decoder called good.

Target: at most 1.50e-02 of pages fail at 9.60 dB
   rate  weight  pages  failed  silent      joint 95% bounds     target
    8/9       4      5       5       0  1.91e-01 to 1.00e+00     missed
  31/36       4     10       5       0  6.72e-02 to 9.33e-01     missed
    5/6       4  3,000      28       0  4.41e-03 to 1.71e-02  undecided
  29/36       4  3,000       0       0        under 2.75e-03        met

Recommended: rate 29/36: 1,856 bits of data and 448 of parity, weight 4.

Margin: 0.30 dB, down to 9.30 dB
  SNR dB  pages  failed  silent      joint 95% bounds  target
    9.50  3,000       0       0        under 2.75e-03     met
    9.40  3,000       3       0  3.98e-05 to 4.91e-03     met
    9.30  3,000      23       0  3.30e-03 to 1.49e-02     met
    9.20  3,000      73       0  1.57e-02 to 3.57e-02  missed
END

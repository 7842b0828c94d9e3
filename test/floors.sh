#!/bin/sh
# The built program gives exactly these reports, with a floor just where the sweep shows one.
set -eu

# Takes the sweep's options, and reads the report to expect.
expect_report() {
  "$PROGRAM" "$@" > out < /dev/null
  diff - out
}

# A few unlucky pages at 10 dB aren't a floor.
expect_report --rate 1/2 --weight 2 --step 0.25 --failures 10000 <<'END'
Crystal: 10.00 dB with blur 0.05, so 2.04e-02 of its bits are misread
Codes: 2,304 bits, weight 2, seed 1
Decoder: layered min-sum, up to 20 iterations
"Silent" failures are wrong codewords that the decoder called good.

Rate 1/2: 1,152 bits of data and 1,152 of parity, girth 8 or more
  SNR dB    pages  failed  silent  page failure rate            95% bounds  bit error rate
    6.00   10,000  10,000       0           1.00e+00  9.99e-01 to 1.00e+00        4.16e-02
    6.25   10,000  10,000       1           1.00e+00  9.99e-01 to 1.00e+00        2.95e-02
    6.50   10,014  10,000       1           9.99e-01  9.97e-01 to 1.00e+00        1.91e-02
    6.75   10,263  10,000      23           9.74e-01  9.71e-01 to 9.78e-01        1.08e-02
    7.00   11,899  10,000     120           8.40e-01  8.33e-01 to 8.47e-01        5.41e-03
    7.25   18,734  10,000     449           5.34e-01  5.26e-01 to 5.41e-01        2.17e-03
    7.50   39,081  10,000   1,140           2.56e-01  2.51e-01 to 2.61e-01        7.59e-04
    7.75   91,841  10,000   1,960           1.09e-01  1.06e-01 to 1.11e-01        2.75e-04
    8.00  100,000   3,910   1,547           3.91e-02  3.79e-02 to 4.04e-02        9.61e-05
    8.25  100,000   1,876     945           1.88e-02  1.79e-02 to 1.97e-02        4.41e-05
    8.50  100,000   1,021     598           1.02e-02  9.59e-03 to 1.09e-02        2.34e-05
    8.75  100,000     571     360           5.71e-03  5.25e-03 to 6.20e-03        1.26e-05
    9.00  100,000     301     197           3.01e-03  2.67e-03 to 3.37e-03        6.70e-06
    9.25  100,000     186     132           1.86e-03  1.60e-03 to 2.15e-03        4.14e-06
    9.50  100,000      83      58           8.30e-04  6.61e-04 to 1.03e-03        1.84e-06
    9.75  100,000      39      24           3.90e-04  2.77e-04 to 5.34e-04        7.90e-07
   10.00  100,000      34      24           3.40e-04  2.35e-04 to 4.76e-04        7.73e-07
   10.25  100,000      10       6           1.00e-04  4.79e-05 to 1.84e-04        1.91e-07
   10.50  100,000       8       6           8.00e-05  3.45e-05 to 1.58e-04        1.74e-07
   10.75  100,000       3       2           3.00e-05  6.18e-06 to 8.77e-05        6.94e-08
   11.00  100,000       2       2           2.00e-05  2.42e-06 to 7.23e-05        5.21e-08
   11.25  100,000       1       0           1.00e-05  2.53e-07 to 5.58e-05        8.68e-09
   11.50  100,000       0       0                  -        under 3.69e-05               -
   11.75  100,000       0       0                  -        under 3.69e-05               -
   12.00  100,000       0       0                  -        under 3.69e-05               -
  No floor was shown. At 12.00 dB, any floor is under 3.69e-05.

Target: at most 1.00e-04 of pages fail at 10.00 dB
  rate      joint 95% bounds  target
   1/2  2.35e-04 to 4.76e-04  missed

No code was shown to meet the target.
END

# Failures drop once, near 2.5 dB, and then fall as before.
expect_report --rate 1/6 --blur 0.2 --from 2 --to 4.5 --snr 4.5 --step 0.1 <<'END'
Crystal: 4.50 dB with blur 0.2, so 1.58e-01 of its bits are misread
Codes: 2,304 bits, weight 4, seed 1
Decoder: layered min-sum, up to 20 iterations
"Silent" failures are wrong codewords that the decoder called good.

Rate 1/6: 384 bits of data and 1,920 of parity, girth 8 or more
  SNR dB   pages  failed  silent  page failure rate            95% bounds  bit error rate
    2.00     106     100       0           9.43e-01  8.80e-01 to 9.79e-01        3.00e-02
    2.10     116     100       0           8.62e-01  7.85e-01 to 9.20e-01        2.02e-02
    2.20     129     100       0           7.75e-01  6.93e-01 to 8.44e-01        1.47e-02
    2.30     137     100       0           7.30e-01  6.47e-01 to 8.03e-01        8.55e-03
    2.40     186     100       0           5.38e-01  4.63e-01 to 6.11e-01        3.21e-03
    2.50     709     100       0           1.41e-01  1.16e-01 to 1.69e-01        8.04e-04
    2.60     948     100       0           1.05e-01  8.66e-02 to 1.27e-01        4.34e-04
    2.70   1,505     100       0           6.64e-02  5.43e-02 to 8.03e-02        2.99e-04
    2.80   1,690     100       0           5.92e-02  4.84e-02 to 7.16e-02        2.40e-04
    2.90   2,495     100       0           4.01e-02  3.27e-02 to 4.86e-02        1.97e-04
    3.00   2,789     100       0           3.59e-02  2.92e-02 to 4.35e-02        1.64e-04
    3.10   3,446     100       0           2.90e-02  2.36e-02 to 3.52e-02        1.59e-04
    3.20   4,608     100       0           2.17e-02  1.76e-02 to 2.64e-02        1.15e-04
    3.30   4,534     100       0           2.21e-02  1.79e-02 to 2.68e-02        1.25e-04
    3.40   7,342     100       0           1.36e-02  1.10e-02 to 1.66e-02        7.06e-05
    3.50   7,692     100       0           1.30e-02  1.05e-02 to 1.58e-02        7.31e-05
    3.60  10,487     100       0           9.54e-03  7.76e-03 to 1.16e-02        4.67e-05
    3.70  11,816     100       0           8.46e-03  6.89e-03 to 1.03e-02        5.05e-05
    3.80  20,231     100       0           4.94e-03  4.02e-03 to 6.01e-03        2.81e-05
    3.90  25,305     100       0           3.95e-03  3.21e-03 to 4.81e-03        2.23e-05
    4.00  33,174     100       0           3.01e-03  2.45e-03 to 3.67e-03        1.77e-05
    4.10  40,873     100       0           2.45e-03  1.99e-03 to 2.98e-03        1.52e-05
    4.20  42,179     100       0           2.37e-03  1.92e-03 to 2.89e-03        1.26e-05
    4.30  69,256     100       0           1.44e-03  1.17e-03 to 1.76e-03        8.46e-06
    4.40  67,393     100       0           1.48e-03  1.20e-03 to 1.81e-03        8.00e-06
    4.50  97,428     100       0           1.03e-03  8.35e-04 to 1.25e-03        5.83e-06
  No floor was shown. At 4.50 dB, any floor is under 1.25e-03.

Target: at most 1.00e-04 of pages fail at 4.50 dB
  rate      joint 95% bounds  target
   1/6  8.35e-04 to 1.25e-03  missed

No code was shown to meet the target.
END

# This sweep lies wholly on a floor.
expect_report --rate 8/9 --blur 0.25 --from 26 --to 30 --snr 30 <<'END'
Crystal: 30.00 dB with blur 0.25, so 3.12e-02 of its bits are misread
Codes: 2,304 bits, weight 4, seed 1
Decoder: layered min-sum, up to 20 iterations
"Silent" failures are wrong codewords that the decoder called good.

Rate 8/9: 2,048 bits of data and 256 of parity, girth 6, with 123,968 six-cycles
  SNR dB    pages  failed  silent  page failure rate            95% bounds  bit error rate
   26.00   93,627     100       0           1.07e-03  8.69e-04 to 1.30e-03        2.50e-05
   26.50  100,000      77       0           7.70e-04  6.07e-04 to 9.63e-04        1.92e-05
   27.00  100,000      87       0           8.70e-04  6.96e-04 to 1.08e-03        2.09e-05
   27.50  100,000      82       0           8.20e-04  6.52e-04 to 1.02e-03        1.92e-05
   28.00   95,992     100       0           1.04e-03  8.47e-04 to 1.27e-03        2.46e-05
   28.50  100,000      81       0           8.10e-04  6.43e-04 to 1.01e-03        2.00e-05
   29.00  100,000      68       0           6.80e-04  5.28e-04 to 8.62e-04        1.72e-05
   29.50  100,000      79       0           7.90e-04  6.25e-04 to 9.85e-04        1.70e-05
   30.00  100,000      68       0           6.80e-04  5.28e-04 to 8.62e-04        1.59e-05
  Failures weren't shown to fall a hundredfold, so this sweep can't show a floor.
  At 30.00 dB, any floor is under 8.62e-04.

Target: at most 1.00e-04 of pages fail at 30.00 dB
  rate      joint 95% bounds  target
   8/9  5.28e-04 to 8.62e-04  missed

No code was shown to meet the target.
END

# A slow fall that isn't shown to get any slower.
expect_report --page-bits 1536 --rate 1/3 --weight 2 --blur 0.22 --from 5.5 --to 15 --snr 15 \
  --step 0.25 --pages 30000 --failures 10000 <<'END'
Crystal: 15.00 dB with blur 0.22, so 2.33e-02 of its bits are misread
Codes: 1,536 bits, weight 2, seed 1
Decoder: layered min-sum, up to 20 iterations
"Silent" failures are wrong codewords that the decoder called good.

Rate 1/3: 512 bits of data and 1,024 of parity, girth 8 or more
  SNR dB   pages  failed  silent  page failure rate            95% bounds  bit error rate
    5.50  10,220  10,000     111           9.78e-01  9.75e-01 to 9.82e-01        1.69e-02
    5.75  10,537  10,000     256           9.49e-01  9.44e-01 to 9.54e-01        1.27e-02
    6.00  11,109  10,000     481           9.00e-01  8.94e-01 to 9.06e-01        9.16e-03
    6.25  12,384  10,000     911           8.07e-01  8.00e-01 to 8.15e-01        6.38e-03
    6.50  15,827  10,000   1,848           6.32e-01  6.24e-01 to 6.40e-01        3.72e-03
    6.75  18,802  10,000   2,410           5.32e-01  5.24e-01 to 5.40e-01        2.70e-03
    7.00  22,513  10,000   3,026           4.44e-01  4.37e-01 to 4.51e-01        2.00e-03
    7.25  27,132  10,000   3,690           3.69e-01  3.62e-01 to 3.75e-01        1.55e-03
    7.50  30,000   8,535   3,858           2.84e-01  2.79e-01 to 2.90e-01        1.11e-03
    7.75  30,000   7,174   3,518           2.39e-01  2.34e-01 to 2.45e-01        8.75e-04
    8.00  30,000   5,934   3,185           1.98e-01  1.93e-01 to 2.03e-01        7.09e-04
    8.25  30,000   4,971   2,854           1.66e-01  1.61e-01 to 1.70e-01        5.79e-04
    8.50  30,000   4,355   2,545           1.45e-01  1.41e-01 to 1.50e-01        5.07e-04
    8.75  30,000   3,705   2,177           1.23e-01  1.19e-01 to 1.28e-01        4.20e-04
    9.00  30,000   3,226   1,981           1.08e-01  1.04e-01 to 1.12e-01        3.69e-04
    9.25  30,000   2,643   1,663           8.81e-02  8.49e-02 to 9.14e-02        2.96e-04
    9.50  30,000   2,226   1,400           7.42e-02  7.12e-02 to 7.73e-02        2.49e-04
    9.75  30,000   2,064   1,299           6.88e-02  6.59e-02 to 7.18e-02        2.28e-04
   10.00  30,000   1,627   1,023           5.42e-02  5.16e-02 to 5.69e-02        1.78e-04
   10.25  30,000   1,343     892           4.48e-02  4.24e-02 to 4.72e-02        1.50e-04
   10.50  30,000   1,237     812           4.12e-02  3.90e-02 to 4.36e-02        1.38e-04
   10.75  30,000   1,015     640           3.38e-02  3.18e-02 to 3.60e-02        1.10e-04
   11.00  30,000     939     617           3.13e-02  2.93e-02 to 3.34e-02        1.04e-04
   11.25  30,000     934     640           3.11e-02  2.91e-02 to 3.32e-02        1.06e-04
   11.50  30,000     690     477           2.30e-02  2.13e-02 to 2.48e-02        7.75e-05
   11.75  30,000     551     378           1.84e-02  1.68e-02 to 2.00e-02        6.13e-05
   12.00  30,000     454     336           1.51e-02  1.37e-02 to 1.66e-02        5.22e-05
   12.25  30,000     383     268           1.28e-02  1.15e-02 to 1.42e-02        4.23e-05
   12.50  30,000     329     233           1.10e-02  9.81e-03 to 1.23e-02        3.73e-05
   12.75  30,000     280     204           9.33e-03  8.27e-03 to 1.05e-02        3.24e-05
   13.00  30,000     232     149           7.73e-03  6.77e-03 to 8.80e-03        2.45e-05
   13.25  30,000     205     150           6.83e-03  5.93e-03 to 7.84e-03        2.31e-05
   13.50  30,000     183     125           6.10e-03  5.25e-03 to 7.05e-03        2.01e-05
   13.75  30,000     164     106           5.47e-03  4.66e-03 to 6.37e-03        1.75e-05
   14.00  30,000     133      92           4.43e-03  3.71e-03 to 5.26e-03        1.48e-05
   14.25  30,000     111      78           3.70e-03  3.04e-03 to 4.46e-03        1.20e-05
   14.50  30,000     114      77           3.80e-03  3.13e-03 to 4.57e-03        1.25e-05
   14.75  30,000     104      66           3.47e-03  2.83e-03 to 4.20e-03        1.13e-05
   15.00  30,000      83      59           2.77e-03  2.20e-03 to 3.43e-03        9.44e-06
  No floor was shown. At 15.00 dB, any floor is under 3.43e-03.

Target: at most 1.00e-04 of pages fail at 15.00 dB
  rate      joint 95% bounds  target
   1/3  2.20e-03 to 3.43e-03  missed

No code was shown to meet the target.
END

# A steep waterfall, with too few failures after it to show a slowing.
expect_report --rate 1/4 --blur 0.1 --from 2 --to 14 <<'END'
Crystal: 10.00 dB with blur 0.1, so 2.39e-02 of its bits are misread
Codes: 2,304 bits, weight 4, seed 1
Decoder: layered min-sum, up to 20 iterations
"Silent" failures are wrong codewords that the decoder called good.

Rate 1/4: 576 bits of data and 1,728 of parity, girth 8 or more
  SNR dB    pages  failed  silent  page failure rate            95% bounds  bit error rate
    2.00      100     100       0           1.00e+00  9.63e-01 to 1.00e+00        1.83e-01
    2.50      100     100       0           1.00e+00  9.63e-01 to 1.00e+00        1.37e-01
    3.00      100     100       0           1.00e+00  9.63e-01 to 1.00e+00        7.43e-02
    3.50      231     100       0           4.33e-01  3.68e-01 to 5.00e-01        9.52e-03
    4.00  100,000      73      11           7.30e-04  5.72e-04 to 9.18e-04        5.92e-06
    4.50  100,000       4       3           4.00e-05  1.08e-05 to 1.03e-04        4.17e-07
    5.00  100,000       0       0                  -        under 3.69e-05               -
    5.50  100,000       0       0                  -        under 3.69e-05               -
    6.00  100,000       0       0                  -        under 3.69e-05               -
    6.50  100,000       0       0                  -        under 3.69e-05               -
    7.00  100,000       0       0                  -        under 3.69e-05               -
    7.50  100,000       0       0                  -        under 3.69e-05               -
    8.00  100,000       0       0                  -        under 3.69e-05               -
    8.50  100,000       0       0                  -        under 3.69e-05               -
    9.00  100,000       0       0                  -        under 3.69e-05               -
    9.50  100,000       0       0                  -        under 3.69e-05               -
   10.00  100,000       0       0                  -        under 3.69e-05               -
   10.50  100,000       0       0                  -        under 3.69e-05               -
   11.00  100,000       0       0                  -        under 3.69e-05               -
   11.50  100,000       0       0                  -        under 3.69e-05               -
   12.00  100,000       0       0                  -        under 3.69e-05               -
   12.50  100,000       0       0                  -        under 3.69e-05               -
   13.00  100,000       0       0                  -        under 3.69e-05               -
   13.50  100,000       0       0                  -        under 3.69e-05               -
   14.00  100,000       0       0                  -        under 3.69e-05               -
  No floor was shown. At 14.00 dB, any floor is under 3.69e-05.

Target: at most 1.00e-04 of pages fail at 10.00 dB
  rate  joint 95% bounds  target
   1/4    under 3.69e-05     met

Recommended: rate 1/4: 576 bits of data and 1,728 of parity.
END

# The same code as the flat sweep above, from far enough back to show its floor.
expect_report --rate 8/9 --blur 0.25 --from 10 --to 30 --snr 30 --step 1 <<'END'
Crystal: 30.00 dB with blur 0.25, so 3.12e-02 of its bits are misread
Codes: 2,304 bits, weight 4, seed 1
Decoder: layered min-sum, up to 20 iterations
"Silent" failures are wrong codewords that the decoder called good.

Rate 8/9: 2,048 bits of data and 256 of parity, girth 6, with 123,968 six-cycles
  SNR dB    pages  failed  silent  page failure rate            95% bounds  bit error rate
   10.00      100     100       0           1.00e+00  9.63e-01 to 1.00e+00        7.26e-02
   11.00      100     100       0           1.00e+00  9.63e-01 to 1.00e+00        6.35e-02
   12.00      100     100       0           1.00e+00  9.63e-01 to 1.00e+00        5.39e-02
   13.00      100     100       0           1.00e+00  9.63e-01 to 1.00e+00        4.90e-02
   14.00      100     100       0           1.00e+00  9.63e-01 to 1.00e+00        4.31e-02
   15.00      100     100       0           1.00e+00  9.63e-01 to 1.00e+00        3.76e-02
   16.00      100     100       0           1.00e+00  9.63e-01 to 1.00e+00        3.36e-02
   17.00      105     100       0           9.52e-01  8.92e-01 to 9.85e-01        2.63e-02
   18.00      116     100       0           8.62e-01  7.85e-01 to 9.20e-01        1.94e-02
   19.00      170     100       0           5.88e-01  5.10e-01 to 6.64e-01        1.25e-02
   20.00      357     100       0           2.80e-01  2.34e-01 to 3.30e-01        5.60e-03
   21.00      987     100       0           1.01e-01  8.31e-02 to 1.22e-01        2.07e-03
   22.00    3,458     100       0           2.89e-02  2.35e-02 to 3.51e-02        5.86e-04
   23.00   10,708     100       0           9.34e-03  7.60e-03 to 1.14e-02        1.99e-04
   24.00   27,568     100       0           3.63e-03  2.95e-03 to 4.42e-03        7.80e-05
   25.00   54,581     100       0           1.83e-03  1.49e-03 to 2.23e-03        4.05e-05
   26.00   93,627     100       0           1.07e-03  8.69e-04 to 1.30e-03        2.50e-05
   27.00  100,000      87       0           8.70e-04  6.96e-04 to 1.08e-03        2.09e-05
   28.00   95,992     100       0           1.04e-03  8.47e-04 to 1.27e-03        2.46e-05
   29.00  100,000      68       0           6.80e-04  5.28e-04 to 8.62e-04        1.72e-05
   30.00  100,000      68       0           6.80e-04  5.28e-04 to 8.62e-04        1.59e-05
  Floor at 28.00 dB, 8.47e-04 to 1.27e-03. Since 24.00 dB, failures fell by at most
  0.21 decades per dB, after falling by 0.36 or more.

Target: at most 1.00e-04 of pages fail at 30.00 dB
  rate      joint 95% bounds  target
   8/9  5.28e-04 to 8.62e-04  missed

No code was shown to meet the target.
END

# A floor that's still falling, only half as fast.
expect_report --rate 1/2 --weight 3 --from 5.5 --to 8 --snr 8 --step 0.25 --failures 1000 \
  --seed 3 <<'END'
Crystal: 8.00 dB with blur 0.05, so 5.81e-02 of its bits are misread
Codes: 2,304 bits, weight 3, seed 3
Decoder: layered min-sum, up to 20 iterations
"Silent" failures are wrong codewords that the decoder called good.

Rate 1/2: 1,152 bits of data and 1,152 of parity, girth 8 or more
  SNR dB    pages  failed  silent  page failure rate            95% bounds  bit error rate
    5.50    1,000   1,000       0           1.00e+00  9.96e-01 to 1.00e+00        7.41e-02
    5.75    1,018   1,000       1           9.82e-01  9.72e-01 to 9.90e-01        5.09e-02
    6.00    1,372   1,000       4           7.29e-01  7.04e-01 to 7.53e-01        2.24e-02
    6.25    4,399   1,000      24           2.27e-01  2.15e-01 to 2.41e-01        4.55e-03
    6.50   34,524   1,000     227           2.90e-02  2.72e-02 to 3.08e-02        2.83e-04
    6.75  100,000     578     430           5.78e-03  5.31e-03 to 6.27e-03        2.46e-05
    7.00  100,000     307     260           3.07e-03  2.73e-03 to 3.44e-03        1.01e-05
    7.25  100,000     154     141           1.54e-03  1.30e-03 to 1.81e-03        5.10e-06
    7.50  100,000     104      98           1.04e-03  8.49e-04 to 1.26e-03        3.52e-06
    7.75  100,000      59      54           5.90e-04  4.49e-04 to 7.61e-04        1.97e-06
    8.00  100,000      17      17           1.70e-04  9.90e-05 to 2.73e-04        5.90e-07
  Floor at 7.25 dB, 1.30e-03 to 1.81e-03. Since 6.75 dB, failures fell by at most
  1.46 decades per dB, after falling by 2.70 or more.

Target: at most 1.00e-04 of pages fail at 8.00 dB
  rate      joint 95% bounds     target
   1/2  9.90e-05 to 2.73e-04  undecided

No code was shown to meet the target.
Rate 1/2 might meet it. To find out, raise --pages to 272182 or more.
END

# A floor that rests on a handful of failures.
expect_report --rate 1/2 --weight 3 --snr 7.5 --from 6.5 --to 7.5 --step 0.25 \
  --pages 1000000 <<'END'
Crystal: 7.50 dB with blur 0.05, so 7.15e-02 of its bits are misread
Codes: 2,304 bits, weight 3, seed 1
Decoder: layered min-sum, up to 20 iterations
"Silent" failures are wrong codewords that the decoder called good.

Rate 1/2: 1,152 bits of data and 1,152 of parity, girth 8 or more
  SNR dB      pages  failed  silent  page failure rate            95% bounds  bit error rate
    6.50      3,857     100       0           2.59e-02  2.11e-02 to 3.15e-02        3.73e-04
    6.75    151,139     100       0           6.62e-04  5.38e-04 to 8.05e-04        6.59e-06
    7.00  1,000,000      19       0           1.90e-05  1.14e-05 to 2.97e-05        1.65e-07
    7.25  1,000,000       2       0           2.00e-06  2.42e-07 to 7.23e-06        1.39e-08
    7.50  1,000,000       3       0           3.00e-06  6.18e-07 to 8.77e-06        1.65e-08
  Floor at 7.50 dB, 6.18e-07 to 8.77e-06. Since 7.00 dB, failures fell by at most
  3.99 decades per dB, after falling by 5.54 or more.

Target: at most 1.00e-04 of pages fail at 7.50 dB
  rate      joint 95% bounds  target
   1/2  6.18e-07 to 8.77e-06     met

Recommended: rate 1/2: 1,152 bits of data and 1,152 of parity.
END

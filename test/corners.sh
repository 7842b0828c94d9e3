#!/bin/sh
# The built program gives exactly these answers in the less usual corners of each kind of report.
set -eu

# Takes the options, and reads the output to expect.
expect_report() {
  "$PROGRAM" "$@" > out < /dev/null
  diff - out
}

# Takes a part of the message to expect, and then the options.
expect_refusal() {
  message=$1
  shift
  code=0
  "$PROGRAM" "$@" > out 2> err || code=$?
  [ "$code" = 2 ] || { echo "$*: expected exit code 2, but got $code"; exit 1; }
  diff /dev/null out
  grep -F -- "$message" err
}

# Shifts, a target of more than three digits, and advice for each undecided code.
expect_report --page-bits 768 --rate 1/2 --rate 2/3 --snr 9 --from 8 --to 9 --step 1 --pages 3000 \
  --target 0.0012345 --shifts <<'END'
Crystal: 9.00 dB with blur 0.05, so 3.66e-02 of its bits are misread
Codes: 768 bits, weight 4, seed 1
Decoder: layered min-sum, up to 20 iterations
"Silent" failures are wrong codewords that the decoder called good.

Rate 1/2: 384 bits of data and 384 of parity, girth 8 or more
   1  0  -  -  -  - 51  - 22 35  - 21
   -  0  0  -  -  -  3 19  - 23  2  -
   -  -  0  0  -  - 11 33  - 30 40  -
   0  -  -  0  0  -  -  -  8 48 56 28
   -  -  -  -  0  0  - 21 28  -  9 55
   1  -  -  -  -  0 35 30  4  -  -  2
  SNR dB  pages  failed  silent  page failure rate      95% bounds  bit error rate
    8.00  3,000       0       0                  -  under 1.23e-03               -
    9.00  3,000       0       0                  -  under 1.23e-03               -
  Failures weren't shown to fall a hundredfold, so this sweep can't show a floor.
  At 9.00 dB, any floor is under 1.23e-03.

Rate 2/3: 512 bits of data and 256 of parity, girth 6, with 512 six-cycles
   1  0  -  - 48 62 57 28 37 58 47 56
   -  0  0  - 16  2 58  7 51  3 14  7
   0  -  0  0  8 37 34 53 21  0 44 60
   1  -  -  0  0  8 23 51 55 61 34 48
  SNR dB  pages  failed  silent  page failure rate            95% bounds  bit error rate
    8.00  2,921     100       0           3.42e-02  2.79e-02 to 4.15e-02        1.39e-03
    9.00  3,000       0       0                  -        under 1.23e-03               -
  Failures weren't shown to fall a hundredfold, so this sweep can't show a floor.
  At 9.00 dB, any floor is under 1.23e-03.

Target: at most 1.2345e-03 of pages fail at 9.00 dB
  rate  joint 95% bounds     target
   1/2    under 1.46e-03  undecided
   2/3    under 1.46e-03  undecided

No code was shown to meet the target.
Rate 1/2 might meet it. To find out, raise --pages to 3548 or more.
Rate 2/3 might meet it. To find out, raise --pages to 3548 or more.
END

# A leaner code than the one that's recommended is undecided, for want of failures.
expect_report --page-bits 1152 --rate 1/2 --rate 2/3 --rate 7/9 --snr 8.5 --from 8.5 --to 8.5 \
  --pages 300 --target 0.2 --failures 2 <<'END'
Crystal: 8.50 dB with blur 0.05, so 4.66e-02 of its bits are misread
Codes: 1,152 bits, weight 4, seed 1
Decoder: layered min-sum, up to 20 iterations
"Silent" failures are wrong codewords that the decoder called good.

Rate 1/2: 576 bits of data and 576 of parity, girth 8 or more
  SNR dB  pages  failed  silent  page failure rate      95% bounds  bit error rate
    8.50    300       0       0                  -  under 1.23e-02               -
  Failures weren't shown to fall a hundredfold, so this sweep can't show a floor.
  At 8.50 dB, any floor is under 1.23e-02.

Rate 2/3: 768 bits of data and 384 of parity, girth 6, with 192 six-cycles
  SNR dB  pages  failed  silent  page failure rate      95% bounds  bit error rate
    8.50    300       0       0                  -  under 1.23e-02               -
  Failures weren't shown to fall a hundredfold, so this sweep can't show a floor.
  At 8.50 dB, any floor is under 1.23e-02.

Rate 7/9: 896 bits of data and 256 of parity, girth 6, with 6,208 six-cycles
  SNR dB  pages  failed  silent  page failure rate            95% bounds  bit error rate
    8.50      3       2       0           6.67e-01  9.42e-02 to 9.92e-01        3.01e-02
  Failures weren't shown to fall a hundredfold, so this sweep can't show a floor.
  At 8.50 dB, any floor is under 9.92e-01.

Target: at most 2.00e-01 of pages fail at 8.50 dB
  rate      joint 95% bounds     target
   1/2        under 1.59e-02        met
   2/3        under 1.59e-02        met
   7/9  5.36e-02 to 9.98e-01  undecided

Recommended: rate 2/3: 768 bits of data and 384 of parity.
Rate 7/9 might meet it. To find out, raise --failures.
END

# No number of pages could show this target.
expect_report --page-bits 512 --rate 1/2 --snr 30 --from 30 --to 30 --pages 10 --iterations 1 \
  --target 1e-300 <<'END'
Crystal: 30.00 dB with blur 0.05, so under 7.46e-09 of its bits are misread
Codes: 512 bits, weight 4, seed 1
Decoder: layered min-sum, up to 1 iteration
"Silent" failures are wrong codewords that the decoder called good.

Rate 1/2: 256 bits of data and 256 of parity, girth 8 or more
  SNR dB  pages  failed  silent  page failure rate      95% bounds  bit error rate
   30.00     10       0       0                  -  under 3.09e-01               -
  Failures weren't shown to fall a hundredfold, so this sweep can't show a floor.
  At 30.00 dB, any floor is under 3.09e-01.

Target: at most 1.00e-300 of pages fail at 30.00 dB
  rate  joint 95% bounds     target
   1/2    under 3.09e-01  undecided

No code was shown to meet the target.
Rate 1/2 might meet it. To find out, it would take more pages than can be counted.
END

# Every failed page had only its parity wrong, so there's no bit error rate.
expect_report --csv --rate 1/9 --weight 8 --snr 3 --from 3 --to 12 --step 9 --pages 20000 <<'END'
data_bits,parity_bits,weight,snr_db,pages,failed,silent,page_failure_rate,low_95,high_95,bit_error_rate
256,2048,8,3.00,6173,100,0,1.62e-02,1.31e-02,1.97e-02,
256,2048,8,12.00,20000,0,0,,,1.85e-04,
END

# A margin that ends at an undecided step.
expect_report --search --page-bits 512 --snr 20 --step 4 --target 0.01 --pages 10 --failures 2 \
  <<'END'
Crystal: 20.00 dB with blur 0.05, so under 7.46e-09 of its bits are misread
Search: 12 candidates of 512 bits, seed 1
Decoder: layered min-sum, up to 20 iterations
"Silent" failures are wrong codewords that the decoder called good.

Target: at most 1.00e-02 of pages fail at 20.00 dB
  rate  weight  pages  failed  silent  joint 95% bounds  target
   5/8       3  1,000       0       0    under 7.25e-03     met

Recommended: rate 5/8: 320 bits of data and 192 of parity, weight 3.

Margin: 8.00 dB, down to 12.00 dB
  SNR dB  pages  failed  silent      joint 95% bounds     target
   16.00  1,000       0       0        under 7.25e-03        met
   12.00  1,000       0       0        under 7.25e-03        met
    8.00  1,000      12       0  3.88e-03 to 2.75e-02  undecided
END

# A margin that ends because its next step would be under 0 dB.
expect_report --search --page-bits 256 --snr 29.99 --step 10 --target 0.1 --pages 2 --failures 2 \
  <<'END'
Crystal: 29.99 dB with blur 0.05, so under 7.46e-09 of its bits are misread
Search: 1 candidate of 256 bits, seed 1
Decoder: layered min-sum, up to 20 iterations
"Silent" failures are wrong codewords that the decoder called good.

Target: at most 1.00e-01 of pages fail at 29.99 dB
  rate  weight  pages  failed  silent  joint 95% bounds  target
   1/4       3    200       0       0    under 2.37e-02     met

Recommended: rate 1/4: 64 bits of data and 192 of parity, weight 3.

Margin: 20.00 dB, down to 9.99 dB
  SNR dB  pages  failed  silent  joint 95% bounds  target
   19.99    200       0       0    under 2.37e-02     met
    9.99    200       0       0    under 2.37e-02     met
END

# On a page this small, the leanest default rates have too little parity for the default weight.
expect_refusal 'needs 256' --page-bits 1024

# The parity that this weight needs would fill the page.
expect_refusal 'no candidate' --search --page-bits 256 --weight 4

#!/bin/sh
# The built program gives exactly these sweeps as CSV.
set -eu

heading=data_bits,parity_bits,weight,snr_db,pages,failed,silent,page_failure_rate,low_95,high_95,bit_error_rate

# Takes the sweep's options, and reads the lines to expect below the heading.
expect_csv() {
  "$PROGRAM" --csv "$@" > out < /dev/null
  { echo $heading; cat; } | diff - out
}

# The default rates, from the most parity to the least.
expect_csv --snr 6.5 --from 6 --to 6.5 --pages 2000 <<END
1152,1152,4,6.00,328,100,0,3.05e-01,2.55e-01,3.58e-01,1.57e-02
1152,1152,4,6.50,2000,1,0,5.00e-04,1.26e-05,2.79e-03,3.26e-05
1536,768,4,6.00,100,100,0,1.00e+00,9.63e-01,1.00e+00,1.17e-01
1536,768,4,6.50,100,100,0,1.00e+00,9.63e-01,1.00e+00,9.41e-02
1728,576,4,6.00,100,100,0,1.00e+00,9.63e-01,1.00e+00,1.23e-01
1728,576,4,6.50,100,100,0,1.00e+00,9.63e-01,1.00e+00,1.05e-01
1920,384,4,6.00,100,100,0,1.00e+00,9.63e-01,1.00e+00,1.22e-01
1920,384,4,6.50,100,100,0,1.00e+00,9.63e-01,1.00e+00,1.06e-01
2048,256,4,6.00,100,100,0,1.00e+00,9.63e-01,1.00e+00,1.20e-01
2048,256,4,6.50,100,100,0,1.00e+00,9.63e-01,1.00e+00,1.05e-01
END

# Large counts have no separators.
expect_csv --rate 5/6 --from 9 --to 10 --step 0.25 --pages 1000000 <<END
1920,384,4,9.00,131,100,0,7.63e-01,6.81e-01,8.34e-01,2.20e-02
1920,384,4,9.25,309,100,0,3.24e-01,2.71e-01,3.79e-01,7.47e-03
1920,384,4,9.50,2165,100,0,4.62e-02,3.77e-02,5.59e-02,9.28e-04
1920,384,4,9.75,62704,100,0,1.59e-03,1.29e-03,1.94e-03,2.71e-05
1920,384,4,10.00,1000000,39,0,3.90e-05,2.77e-05,5.34e-05,5.69e-07
END

# Rates are sorted and tried once each, and the crystal's own level is among the others.
expect_csv --rate 3/4 --rate 2/3 --rate 6/8 --page-bits 1024 --weight 2 --snr 9.25 --from 9 \
  --to 10 --pages 5000 --failures 1200 --threads 1 <<END
704,320,2,9.00,5000,570,165,1.14e-01,1.05e-01,1.24e-01,7.05e-04
704,320,2,9.25,5000,243,99,4.86e-02,4.28e-02,5.50e-02,2.80e-04
704,320,2,9.50,5000,96,49,1.92e-02,1.55e-02,2.34e-02,1.08e-04
704,320,2,10.00,5000,28,16,5.60e-03,3.72e-03,8.09e-03,3.13e-05
768,256,2,9.00,2670,1200,124,4.49e-01,4.30e-01,4.69e-01,3.61e-03
768,256,2,9.25,5000,1145,206,2.29e-01,2.17e-01,2.41e-01,1.56e-03
768,256,2,9.50,5000,482,125,9.64e-02,8.83e-02,1.05e-01,5.86e-04
768,256,2,10.00,5000,92,42,1.84e-02,1.48e-02,2.26e-02,9.95e-05
END

# The other options work as in a sweep.
expect_csv --page-bits 8192 --rate 7/8 --weight 5 --blur 0.1 --iterations 8 --seed 7 \
  --target 0.5 --snr 0 --from 10 --to 10.3 --step 0.2 --pages 3000 <<END
7168,1024,5,0.00,100,100,0,1.00e+00,9.63e-01,1.00e+00,3.18e-01
7168,1024,5,10.00,114,100,0,8.77e-01,8.02e-01,9.32e-01,1.38e-02
7168,1024,5,10.20,319,100,0,3.13e-01,2.62e-01,3.68e-01,3.35e-03
END

# The smallest page, at a single level.
expect_csv --page-bits 256 --rate 1/4 --weight 3 --snr 2 --from 2 --to 2 --pages 3 <<END
64,192,3,2.00,3,3,0,1.00e+00,2.92e-01,1.00e+00,1.82e-01
END

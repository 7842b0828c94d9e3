#!/bin/sh
# The built program gives the codes and the counts that it gave before it was tuned, with the code
# that it picks for this processor.
set -eu

# Prints each code's girth, and each level's pages, failures and bit error rate.
counts() {
  "$PROGRAM" "$@" | awk '/girth/ { sub(/.*girth/, "girth"); print } $1 ~ /^[0-9]+\.[0-9]0$/ { print $1, $2, $3, $NF }'
}

{
  counts --rate 1/2 --rate 3/4 --rate 8/9 --from 6 --to 10 --step 2 --pages 2000 --failures 50
  counts --rate 8/9 --page-bits 32768 --from 7.5 --to 7.5 --pages 100 --failures 5
} > out

diff - out <<END
girth 8 or more
6.00 188 50 1.50e-02
8.00 2,000 0 -
10.00 2,000 0 -
girth 6, with 896 six-cycles
6.00 50 50 1.20e-01
8.00 54 50 4.16e-02
10.00 2,000 0 -
girth 6, with 123,968 six-cycles
6.00 50 50 1.22e-01
8.00 50 50 6.09e-02
10.00 165 50 4.66e-03
girth 6, with 4,352 six-cycles
7.50 5 5 7.37e-02
10.00 100 4 4.23e-04
END

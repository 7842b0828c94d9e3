#!/bin/sh
# When no code can be built, doing what the message advises gets one.
set -eu

build() {
  "$PROGRAM" --page-bits "$1" --rate "$2/$3" --weight "$4" --from 12 --pages 1 > out 2> err
}

# Takes the page size, the two halves of the rate and the weight of a shape that's too crowded.
follow_advice() {
  if build "$@"; then echo "$*: expected no code"; exit 1; fi
  grep -F 'try a lower rate or weight, or a larger page' err

  build $(($1 * 2)) "$2" "$3" "$4" || { cat err; exit 1; }
  build "$1" $((2 * $2 - $3)) "$3" "$4" || { cat err; exit 1; }
  build "$1" "$2" "$3" 2 || { cat err; exit 1; }
}

follow_advice 5120 19 20 4
follow_advice 4352 65 68 3
follow_advice 4736 65 74 7

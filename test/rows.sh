#!/bin/sh
# Runs the built program, $PROGRAM, on long rows of one shape, turned in several directions. Each
# takes a few seconds, but would take minutes if there were work for every pair of segments.
set -eu
. "$(dirname "$0")/helpers.sh"

# Prints about 60,000 segments of a shape.
row() {
  awk -v shape="$1" 'BEGIN {
    for (x = 0; x < 120000; x += 2) {
      if (shape == "dashes") print x, 0, x + 1, 0
      if (shape == "hatching") print x, 0, x, 200000
      if (shape == "spokes") print -x, -200000, x, 200000
      if (shape == "bunting" && x % 6 == 0) {
        print x, 0, x + 2, 0; print x + 2, 0, x + 1, -1; print x + 1, -1, x, 0
      }
    }
  }'
}

# Takes a shape, and the exit code and the number of cuts that it should have.
check() {
  for direction in $directions; do
    echo "$1 along $direction"
    row "$1" | turned "$direction" > in
    expect_exit "$2" out timeout 60 "$PROGRAM" --gap 0.1 in
    expect_lines "$3" '^cut '
  done
}

check dashes 1 60000
check hatching 1 60000
check spokes 1 120000
check bunting 0 20000

#!/bin/sh
# Runs the built program, $PROGRAM, on long rows of one shape, turned in several directions. Each
# takes a few seconds, but would take minutes if there were work for every pair of segments.
set -eu

# Prints about 60,000 segments of a shape, turned so that (1, 0) goes to ($2, $3).
row() {
  awk -v shape="$1" -v c="$2" -v s="$3" '
    function line(x1, y1, x2, y2) {
      print c * x1 - s * y1, s * x1 + c * y1, c * x2 - s * y2, s * x2 + c * y2
    }
    BEGIN {
      for (x = 0; x < 120000; x += 2) {
        if (shape == "dashes") line(x, 0, x + 1, 0)
        if (shape == "hatching") line(x, 0, x, 200000)
        if (shape == "spokes") line(-x, -200000, x, 200000)
        if (shape == "bunting" && x % 6 == 0) {
          line(x, 0, x + 2, 0); line(x + 2, 0, x + 1, -1); line(x + 1, -1, x, 0)
        }
      }
    }'
}

# Takes a shape, and the exit code and the number of cuts that it should have.
check() {
  for direction in '1 0' '0 1' '1 1'; do
    row "$1" $direction > in
    code=0
    timeout 60 "$PROGRAM" --gap 0.1 in > out || code=$?
    cuts=$(grep -c '^cut ' out || true)
    if [ "$code" != "$2" ] || [ "$cuts" != "$3" ]; then
      echo "$1 along $direction: $cuts cuts, and exit code $code (124 is a timeout)"
      failed=1
    fi
  done
}

failed=0
check dashes 1 60000
check hatching 1 60000
check spokes 1 120000
check bunting 0 20000
exit $failed

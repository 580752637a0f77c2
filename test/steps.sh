#!/bin/sh
# Runs the built program, $PROGRAM, on 30,000 long lines side by side, each with a step that a join
# tilts. It takes a few seconds, but would take minutes if each swing were tried on every point.
set -eu

# Turns the lines so that (1, 0) goes to ($1, $2). Every tenth has a mark in the way of its swing.
steps() {
  awk -v c="$1" -v s="$2" '
    function line(x1, y1, x2, y2) {
      printf "%.6f %.6f %.6f %.6f\n", c * x1 - s * y1, s * x1 + c * y1, c * x2 - s * y2, s * x2 + c * y2
    }
    BEGIN {
      for (x = 0; x < 120000; x += 4) {
        y = (x * 7919 % 100003 + 1) * 1000
        line(x, 0, x, y); line(x + 0.0625, y, x + 0.0625, 200000000)
        if (x % 40 == 0) line(x + 0.015625, y - 10, x + 1, y - 10)
      }
    }'
}

for direction in '1 0' '0 1' '1 1'; do
  steps $direction > in
  code=0
  timeout 60 "$PROGRAM" --gap 0.1 in > out || code=$?
  joined=$(grep -c '^fixed: joined' out || true)
  refused=$(grep -c "can't be joined safely" out || true)
  if [ "$code $joined $refused" != '1 27000 6000' ]; then
    echo "along $direction: $joined joins, $refused ends refused, and exit code $code (124 is a timeout)"
    exit 1
  fi
done

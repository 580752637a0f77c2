#!/bin/sh
# Runs the built program, $PROGRAM, on 30,000 long lines side by side, each with a step that a join
# tilts. It takes a few seconds, but would take minutes if each swing were tried on every point.
set -eu
. "$(dirname "$0")/helpers.sh"

# Every tenth line has a mark in the way of its swing.
awk -v OFMT=%.6f 'BEGIN {
  for (x = 0; x < 120000; x += 4) {
    y = (x * 7919 % 100003 + 1) * 1000
    print x, 0, x, y; print x + 0.0625, y, x + 0.0625, 200000000
    if (x % 40 == 0) print x + 0.015625, y - 10, x + 1, y - 10
  }
}' > steps

for direction in $directions; do
  echo "along $direction"
  turned "$direction" < steps > in
  expect_exit 1 out timeout 60 "$PROGRAM" --gap 0.1 in
  expect_lines 27000 '^fixed: joined'
  expect_lines 6000 "can't be joined safely"
done

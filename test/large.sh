#!/bin/sh
# Runs the built program, $PROGRAM, on large drawings, and on shapes that make work for every pair.
set -eu
. "$(dirname "$0")/helpers.sh"

# A sheet of 10,000 triangles, each with a gap, a doubled side and a hole.
awk 'BEGIN {
  for (x = 0; x < 1000; x += 10) for (y = 0; y < 1000; y += 10) {
    print x, y, x + 9, y; print x + 9, y, x, y + 9; print x, y + 9, x, y ".05"; print x + 9, y, x, y
    print x + 1, y + 1, x + 3, y + 1; print x + 3, y + 1, x + 1, y + 3; print x + 1, y + 3, x + 1, y + 1
  }
}' > in
expect_exit 0 out "$PROGRAM" --gap 0.1 in
expect_lines 20000 '^cut '
expect_lines 10000 '^fixed: joined'
expect_lines 10000 '^fixed: merged'
expect_lines 10000 '^cut [0-9]*: outline inside'
expect_lines 1 '^cut 10000: outline inside cut 20000:'

# 200 washers, whose two circles each have 100 short segments and a gap of exactly the limit.
awk 'BEGIN {
  for (n = 0; n < 200; n++) for (r = 5; r <= 10; r += 5) for (i = 0; i < 100; i++) {
    x = n % 20 * 30; y = int(n / 20) * 30; a = i * 0.0628318530718; b = a + 0.0628318530718
    printf "%.9f %.9f ", x + r * cos(a), y + r * sin(a)
    if (i < 99) printf "%.9f %.9f\n", x + r * cos(b), y + r * sin(b)
    else printf "%d.00000000000000000003 %d.00000000000000000004\n", x + r, y
  }
}' > in
expect_exit 0 out "$PROGRAM" --gap 0.00000000000000000005 in
expect_lines 400 '^fixed: joined'
expect_lines 200 '^cut [0-9]*: outline inside'
expect_exit 1 out "$PROGRAM" --gap 0.000000000000000000049999999999999999999 in
expect_lines 0 '^fixed: joined'

# 5,000 squares, each inside the one before.
awk 'BEGIN {
  for (r = 5000; r > 0; r--) { print -r, -r, r, -r; print r, -r, r, r; print r, r, -r, r; print -r, r, -r, -r }
}' > in
expect_exit 0 out "$PROGRAM" --gap 0.1 in
expect_lines 1 '^cut 1: outline inside cut 2: -1,-1 '
expect_lines 1 '^cut 5000: outline: -5000,-5000 '

# 10,000 lines that all overlap.
awk 'BEGIN { for (x = 0; x < 10000; x++) print x, 0, x + 10000, 0 }' > in
expect_exit 1 out "$PROGRAM" --gap 0.1 in
expect_lines 1 '^cut '
expect_lines 9999 '^fixed: merged'

# 1,000 long diagonals, whose ends are all within the gap of each other.
awk 'BEGIN { for (x = 0; x < 1000; x++) print x, 0, x + 1000, 1000 }' > in
expect_exit 1 out "$PROGRAM" --gap 5000 in
expect_lines 0 '^fixed'
expect_lines 2000 'several possible partners'

#!/bin/sh
# Runs the built program, $PROGRAM, on a long dashed line, which should take a few seconds.
set -eu

awk 'BEGIN { for (x = 0; x < 160000; x += 2) print x, 0, x + 1, 0 }' > in
code=0
timeout 60 "$PROGRAM" --gap 0.1 in > out || code=$?
[ "$code" = 1 ] || { echo "exit code $code (124 is a timeout)"; exit 1; }

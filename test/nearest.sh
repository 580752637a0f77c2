#!/bin/sh
# Runs the built program, $PROGRAM, on 5,000 small parts in no special order. Each has three holes,
# and every tenth has a gap that's too wide to repair. --nearest may add at most five seconds.
set -eu

awk '
  function line(x1, y1, x2, y2) { printf "%.9f %.9f %.9f %.9f\n", x1, y1, x2, y2 }
  function square(x, y, side, gap) {
    line(x, y, x + side, y); line(x + side, y, x + side, y + side)
    line(x + side, y + side, x, y + side); line(x, y + side, x, y + gap)
  }
  BEGIN {
    for (n = 0; n < 5000; n++) {
      place = n * 1543 % 5000
      x = place % 70 * 10 + sin(n); y = int(place / 70) * 10 + cos(n)
      square(x, y, 7, n % 10 == 0 ? 0.5 : 0)
      for (hole = 1; hole <= 5; hole += 2) square(x + hole, y + hole, 1, 0)
    }
  }' > in

# Takes a name for the report, and any more options.
timed() {
  name=$1
  shift
  start=$(date +%s%N)
  code=0
  timeout 200 "$PROGRAM" --gap 0.1 "$@" in > "$name" || code=$?
  echo $((($(date +%s%N) - start) / 1000000)) > "$name.ms"
  [ "$code" = 1 ] || { echo "$name: expected exit code 1, but got $code"; exit 1; }
  sed 's/cut [0-9]*//g' "$name" | sort > "$name.sorted"
}

# They run side by side, so that whatever else the machine is doing slows both.
timed usual &
timed nearest --nearest
wait $!
cmp usual.sorted nearest.sorted
if [ $(($(cat nearest.ms) - $(cat usual.ms))) -gt 5000 ]; then
  echo "it took $(cat nearest.ms) ms with --nearest, and $(cat usual.ms) ms without"
  exit 1
fi

# Prints how far the laser goes between the cuts of a report.
travel() {
  sed -n 's/^cut .*: //p' "$1" | awk -F '[ ,]' '
    { sum += sqrt(($1 - x) ^ 2 + ($2 - y) ^ 2); x = $(NF - 1); y = $NF }
    END { printf "%d\n", sum }'
}

if [ $((10 * $(travel nearest))) -ge "$(travel usual)" ]; then
  echo "the laser travels $(travel nearest) with --nearest, and $(travel usual) without"
  exit 1
fi

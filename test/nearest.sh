#!/bin/sh
# Runs the built program, $PROGRAM, on sheets of 5,000 parts in no special order, which have up to
# four cuts each. --nearest may add at most five seconds.
set -eu
. "$(dirname "$0")/helpers.sh"

# Plates have three holes, and every tenth has a gap that's too wide to repair. Broken plates all
# have one, and so do their holes. Strips are long, slanted and open, and each hook curls around
# thousands of others.
sheet() {
  awk -v parts="$1" '
    function line(x1, y1, x2, y2) { printf "%.9f %.9f %.9f %.9f\n", x1, y1, x2, y2 }
    function square(x, y, side, gap) {
      line(x, y, x + side, y); line(x + side, y, x + side, y + side)
      line(x + side, y + side, x, y + side); line(x, y + side, x, y + gap)
    }
    function plate(n, place, gap, hole_gap) {
      x = place % 70 * 10 + sin(n); y = int(place / 70) * 10 + cos(n)
      square(x, y, 7, gap)
      for (hole = 1; hole <= 5; hole += 2) square(x + hole, y + hole, 1, hole_gap)
    }
    function strip(x) {
      line(x, 0, x + 20000, 20000); line(x + 20000, 20000, x + 20002, 20000)
      line(x + 20002, 20000, x + 2, 0)
    }
    function hook(x) { line(x, 0, x + 40000, 20000); line(x + 40000, 20000, x + 20000, 40000) }
    BEGIN {
      for (n = 0; n < 5000; n++) {
        place = n * 1543 % 5000
        if (parts == "plates") plate(n, place, n % 10 == 0 ? 0.5 : 0, 0)
        if (parts == "broken") plate(n, place, 0.5, 0.2)
        if (parts == "strips") strip(3 * place)
        if (parts == "hooks") hook(3 * n)
      }
    }'
}

for parts in hooks strips broken plates; do
  sheet $parts > in
  timed 1 usual "$PROGRAM" --gap 0.1 in &
  timed 1 nearest "$PROGRAM" --gap 0.1 --nearest in
  wait $!
  for report in usual nearest; do sed 's/cut [0-9]*//g' $report | sort > $report.sorted; done
  cmp usual.sorted nearest.sorted
  if [ $(($(cat nearest.ms) - $(cat usual.ms))) -gt 5000 ]; then
    echo "$parts took $(cat nearest.ms) ms with --nearest, and $(cat usual.ms) ms without"
    exit 1
  fi
done

# Prints how far the laser goes between the cuts of a report, which by now is that of the plates.
travel() {
  sed -n 's/^cut .*: //p' "$1" | awk -F '[ ,]' '
    { sum += sqrt(($1 - x) ^ 2 + ($2 - y) ^ 2); x = $(NF - 1); y = $NF }
    END { printf "%d\n", sum }'
}

if [ $((10 * $(travel nearest))) -ge "$(travel usual)" ]; then
  echo "the laser travels $(travel nearest) with --nearest, and $(travel usual) without"
  exit 1
fi

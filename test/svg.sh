#!/bin/sh
# Runs the built program, $PROGRAM, on 200,000 segments in one path of an SVG, and on the same
# drawing as text. The SVG may take at most half again as long.
set -eu
. "$(dirname "$0")/helpers.sh"

awk 'BEGIN {
  printf "<svg><path transform=\"translate(1 2) scale(.5)\" d=\"" > "in.svg"
  for (x = 0; x < 2500; x += 10) for (y = 0; y < 2000; y += 10) {
    printf "M%d,%dh9v9h-9z", 2 * x - 2, 2 * y - 4 > "in.svg"
    print x, y, x + 4.5, y; print x + 4.5, y, x + 4.5, y + 4.5
    print x + 4.5, y + 4.5, x, y + 4.5; print x, y + 4.5, x, y
  }
  print "\"/></svg>" > "in.svg"
}' > in.txt

timed 0 report.txt "$PROGRAM" --gap 0.1 in.txt &
timed 0 report.svg "$PROGRAM" --gap 0.1 in.svg
wait $!
cmp report.txt report.svg
if [ $((2 * $(cat report.svg.ms))) -gt $((3 * $(cat report.txt.ms))) ]; then
  echo "the SVG took $(cat report.svg.ms) ms, and the text $(cat report.txt.ms) ms"
  exit 1
fi

expect_exit 0 out.svg timeout 200 "$PROGRAM" --gap 0.1 --svg in.svg
sed -e '1d;$d' -e 's/^<path d="M //; s/ L / /g; s/ Z".*//' out.svg > written
sed 's/.*: //; s/ [^ ]*$//' report.txt | cmp - written

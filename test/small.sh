#!/bin/sh
# Runs the built program, $PROGRAM, on the most strokes that an SVG may have, placed small.
set -e

# Writes an SVG with one shape in each place of a sunflower's head.
seeds() {
  awk -v shape="$1" 'BEGIN {
    print "<svg>"
    for (i = 0; i < 10000; i++) {
      printf "<%s transform=\"translate(%.2f %.2f) rotate(%d)\"/>\n", shape, sqrt(i)*cos(2.4*i), sqrt(i)*sin(2.4*i), i*i % 360
    }
    print "</svg>"
  }'
}

# The limit is on the processor's time, so that a busy machine doesn't count.
expect_quick() {
  printf "$1\n" > plan
  (ulimit -t 10 && "$PROGRAM" plan > report) || { echo "too slow: $1"; exit 1; }
  grep -q 'Strokes: 1000[01],' report
}

awk 'BEGIN {
  print "<svg>"
  for (i = 0; i < 10000; i++) printf "<circle cx=\"%.2f\" cy=\"%.2f\" r=\".3\"/>\n", sqrt(i)*cos(2.4*i), sqrt(i)*sin(2.4*i)
  print "</svg>"
}' > seeds.svg
for radius in 0.01 10 20 40 80; do expect_quick "svg 0,0 $radius seeds.svg"; done
expect_quick 'svg 0,0 30 seeds.svg\nwipe'

seeds 'line x2="4"' > dashes.svg
seeds 'path d="M0 0z"' > dots.svg
seeds 'rect width="3" height="2"' > boxes.svg
for name in dashes dots boxes; do
  for radius in 1 15; do expect_quick "svg 0,0 $radius $name.svg"; done
done

#!/bin/sh
# Runs the built program, $PROGRAM, on the most strokes that an SVG may have, placed small.
set -e

awk 'BEGIN {
  print "<svg>"
  for (i = 0; i < 10000; i++) printf "<circle cx=\"%.2f\" cy=\"%.2f\" r=\".3\"/>\n", sqrt(i)*cos(2.4*i), sqrt(i)*sin(2.4*i)
  print "</svg>"
}' > seeds.svg

# The limit is on the processor's time, so that a busy machine doesn't count.
expect_quick() {
  printf "$1\n" > plan
  (ulimit -t 10 && "$PROGRAM" plan > report) || { echo "too slow: $1"; exit 1; }
  grep -q 'Strokes: 1000[01],' report
}

expect_quick 'svg 0,0 20 seeds.svg'
expect_quick 'svg 0,0 10 seeds.svg'

#!/bin/sh
# Runs the built program, $PROGRAM, on fills that cover the table.
set -e

# A square on a background spiral takes one cut, from the last turn to a corner.
echo 'line -50,-50 50,-50 50,50 -50,50 -50,-50' > square
for gap in 2.5 3.2 4 5 6; do
  awk -v gap=$gap 'BEGIN {
    printf "line"
    for (a = 0; (r = gap * a / 6.283185) <= 190; a += 0.02) printf " %.3f,%.3f", r*cos(a), r*sin(a)
  }' > spiral
  "$PROGRAM" spiral square > report
  grep -q 'Cuts across the design: 1, 11[3-9] mm' report
done

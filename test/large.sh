#!/bin/sh
# Runs the built program, $PROGRAM, on drawings that fill the table.
set -e

# 2,000 chords, which are half a kilometer of line.
awk 'BEGIN { for (i = 0; i < 2000; i++) print "line", 200*cos(i), 200*sin(i), 200*cos(i*i), 200*sin(i*i) }' > chords
"$PROGRAM" chords --picture out.png > report
grep -q 'Strokes: 2000,' report

# Separate dots are the planner's hardest work. Each needs one cut, but for the one at the center.
awk 'BEGIN { for (x = -9; x <= 9; x++) for (y = -9; y <= 9; y++) print "line", 15*x, 15*y }' > dots
"$PROGRAM" dots > report
grep -q 'Cuts across the design: 360,' report
test "$(grep -c 'on the way to' report)" = 360

# A wipe covers the way to every place, even on the very edge.
awk 'BEGIN { for (i = 0; i < 300; i++) print "line", 200*cos(i), 200*sin(i); print "wipe" }' > edge
"$PROGRAM" edge > report
grep -q 'Cuts across the design: 0,' report

#!/bin/sh
# Runs the built program, $PROGRAM, on the examples, and reads its files with another program.
set -e
here=$(dirname "$0")
examples=$here/../examples

"$PROGRAM" "$examples/flower.txt" > report
grep -q 'Cuts across the design: 9,' report

# The wipe hides the flower's cuts, and ends by crawling round the center.
"$PROGRAM" "$examples/flower.txt" "$examples/wipe.txt" "$examples/boat.txt" \
  --picture out.png --steps steps --speed 500 --shoulder-limit 70 --elbow-limit 20 > report
grep -q 'Cuts across the design: 2,' report
grep -q 'on the way to .*boat.txt:10$' report
grep -q 'on the way to .*boat.txt:11$' report
python3 "$here/check_outputs.py" out.png steps 70 20

# The seventh boat and the fifth flower have no faint strokes.
for _ in 1 2 3 4 5 6; do cat "$examples/boat.txt" "$examples/wipe.txt"; done > boats
for _ in 1 2 3 4; do cat "$examples/flower.txt" "$examples/wipe.txt"; done > flowers
"$PROGRAM" boats "$examples/boat.txt" > report
"$PROGRAM" flowers "$examples/flower.txt" >> report
test "$(grep -c Faint report)" = 0

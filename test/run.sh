#!/bin/sh
# Runs the built program, $PROGRAM, in an empty folder.
set -e
here=$(dirname "$0")

echo 'line -20,0.1 20,0.1' > dash
"$PROGRAM" dash --picture out.png --steps steps --shoulder-limit 70 --elbow-limit 20 > report
grep -q 'Cuts across the design: 0,' report
python3 "$here/check_outputs.py" out.png steps 70 20

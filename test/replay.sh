#!/bin/sh
# Runs the built program, $PROGRAM, and replays its steps file against the drawings and the report.
set -e
here=$(dirname "$0")
examples=$here/../examples

replay() {
  "$PROGRAM" "$@" --steps steps $options > report
  python3 "$here/replay.py" steps report "$@"
}

options=
replay "$examples/flower.txt"

# A hairpin, a dot, a tiny circle, lines through the center and just past it, and the very edge.
cat > awkward <<'END'
curve 2.14,3.19 33.71,4.94 -0.17,-1.79 21.29,1.53
line -60,45
circle 70,-70 0.4
line -30,-20 30,20 30,0.1 -30,0.1
curve 0,200 -90,120 -60,90 0,100 60,110 90,120 0,200
END
echo 'circle 0,0 200' > edge

# The limits change when the arm gets somewhere, and never where it goes.
options='--speed 900 --shoulder-limit 7 --elbow-limit 1000'
replay awkward edge awkward
replay awkward "$examples/wipe.txt" "$examples/boat.txt"

# The second wipe takes two passes.
replay "$examples/wipe.txt" "$examples/boat.txt" "$examples/wipe.txt" "$examples/boat.txt"

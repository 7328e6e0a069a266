#!/bin/sh
# Runs the built program, $PROGRAM, on SVG artwork.
set -e
here=$(dirname "$0")

"$PROGRAM" "$here/../examples/fish.svg" > report
grep -q 'Strokes: 7,' report

# The arm draws what these typed strokes would. The ring fixes the fit at 100 mm to the unit.
mkdir art
cat > art/tiny.svg <<'END'
<svg xmlns="http://www.w3.org/2000/svg"><g transform="translate(7 -3)">
  <path d="M1 0A1 1 0 0 1 0 1 1 1 0 1 1 1 0"/>
  <path id="hook" d="M0 0v-.5c0-.3.4-.3.4 0s.2.2.3.1"/>
  <use href="#hook" transform="rotate(90) scale(.5)"/>
  <rect x="-.5" width=".3" height=".4" transform="skewX(45)"/>
  <ellipse cx="-.2" cy="-1" rx=".1" ry=".2" transform="scale(2 1) translate(0 .6)"/>
</g></svg>
END
cat > typed <<'END'
circle 50,20 100
curve 50,20 50,30 50,60 50,70 50,100 90,100 90,70 90,40 110,50 120,60
curve 50,20 55,20 70,20 75,20 90,20 90,0 75,0 60,0 65,-10 70,-15
line 0,20 30,20 70,-20 40,-20 0,20
circle 10,60 20
END
echo 'svg 50,20 100 tiny.svg' > art/plan
"$PROGRAM" art/plan --steps steps > report
python3 "$here/replay.py" steps report typed

# No other name for the artwork lets an output replace it.
cp art/tiny.svg original
ln -s art/tiny.svg soft
ln art/tiny.svg hard
ln -s art folder
echo "svg 0,0 50 $PWD/soft" > absolute
for plan in art/plan absolute; do
  for output in soft hard folder/tiny.svg "$PWD/art/../art/tiny.svg"; do
    status=0
    "$PROGRAM" $plan --picture "$output" 2> error || status=$?
    test $status = 2
    grep -q 'would overwrite' error
    cmp original art/tiny.svg
  done
done

# The most strokes that an SVG may have, as a mesh of rings that touch.
awk 'BEGIN {
  print "<svg>"
  for (i = 0; i < 10000; i++) print "<circle r=\"1\" cx=\"" 2 * (i % 100) "\" cy=\"" 2 * int(i / 100) "\"/>"
  print "</svg>"
}' > mesh.svg
"$PROGRAM" mesh.svg > report
grep -q 'Strokes: 10000,' report

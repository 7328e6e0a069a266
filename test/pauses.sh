#!/bin/sh
# Runs the built program, $PROGRAM, on playlists with pauses.
set -e
here=$(dirname "$0")
examples=$here/../examples
. "$here/expect_report.sh"

printf 'line 0,0 40,0 0,30 0,0\npause 600\nwipe\n' > shown
expect_report shown <<'END'
Strokes: 2, 64209 mm
Routes along grooves: 0 mm
Routes that are covered later: 0 mm
Time: 0:31:58
Cuts across the design: 0, 0 mm
END

printf 'wipe\npause 60\nwipe\npause 30\nline 0,0 120,0\n' > rests
expect_report rests <<'END'
Strokes: 3, 128298 mm
Routes along grooves: 0 mm
Routes that are covered later: 0 mm
Time: 0:45:21
Cuts across the design: 0, 0 mm
END

# The fish's one cut is reported, though a wipe comes after it.
"$PROGRAM" "$examples/playlist.txt" > report
grep -q 'Cuts across the design: 1,' report
grep -q 'on the way to fish.svg:12$' report

# The steps wait in the right places, and no design on show has a route that isn't reported.
echo 'pause 20' > rest
set -- rest "$examples/flower.txt" rest rest "$examples/wipe.txt" rest "$examples/boat.txt" rest
"$PROGRAM" "$@" --steps steps > report
python3 "$here/replay.py" steps report "$@"

# 100,000 of the longest pause, which is 274 years, with a drawing before every tenth.
awk 'BEGIN { for (i = 0; i < 100000; i++) print (i % 10 ? "" : "line 0,0\n") "pause 86400" }' > long
"$PROGRAM" long > report
grep -q 'Time: 2400000:00:00' report

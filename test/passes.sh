#!/bin/sh
# Runs the built program, $PROGRAM, on several wipes. Each pass counts as a stroke in the report.
set -e
. "$(dirname "$0")/expect_report.sh"

echo 'wipe' > wipe
echo 'line 0,0 0,75' > middle
echo 'line 180,0 150,0' > near
echo 'line 200,0 150,0' > edge
echo 'line 0,0 80,0' > east
echo 'circle 0,0 150' > ring

expect_report wipe middle wipe middle <<'END'
Strokes: 5, 192417 mm
Routes along grooves: 75 mm
Routes that are covered later: 200 mm
Time: 1:05:53
Cuts across the design: 0, 0 mm
END

expect_report wipe near wipe near wipe near <<'END'
Strokes: 8, 320536 mm
Routes along grooves: 60 mm
Routes that are covered later: 80 mm
Time: 1:49:34
Cuts across the design: 1, 20 mm
  20.0 mm from 200,0 to 180,0, on the way to near:1
END

expect_report wipe middle wipe edge <<'END'
Strokes: 4, 128303 mm
Routes along grooves: 75 mm
Routes that are covered later: 200 mm
Time: 0:43:58
Cuts across the design: 0, 0 mm
END

expect_report wipe edge wipe <<'END'
Strokes: 3, 128228 mm
Routes along grooves: 50 mm
Routes that are covered later: 0 mm
Time: 0:43:50
Cuts across the design: 0, 0 mm
END

expect_report east wipe wipe edge <<'END'
Strokes: 4, 128308 mm
Routes along grooves: 0 mm
Routes that are covered later: 120 mm
Time: 0:43:54
Cuts across the design: 0, 0 mm
END

expect_report wipe middle wipe wipe edge <<'END'
Strokes: 6, 256482 mm
Routes along grooves: 75 mm
Routes that are covered later: 200 mm
Time: 1:27:45
Cuts across the design: 0, 0 mm
END

expect_report ring wipe wipe <<'END'
Strokes: 3, 129121 mm
Routes along grooves: 2 mm
Routes that are covered later: 301 mm
Time: 0:44:15
Cuts across the design: 0, 0 mm
END

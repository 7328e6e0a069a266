#!/bin/sh
# Runs the built program, $PROGRAM, on playlists with pauses.
set -e

expect_report() {
  "$PROGRAM" "$@" > report
  diff - report
}

printf 'line 0,0 40,0 0,30 0,0\npause 600\nwipe\n' > shown
expect_report shown <<'END'
Strokes: 2, 64209 mm
Routes along grooves: 0 mm
Routes that are covered later: 0 mm
Time: 0:31:58
Cuts across the design: 0, 0 mm
END

printf 'wipe\npause 60\nwipe\npause 30\nline 0,0 120,0\n' > rests
expect_report rests <<'END'
Strokes: 3, 128298 mm
Routes along grooves: 0 mm
Routes that are covered later: 0 mm
Time: 0:45:21
Cuts across the design: 0, 0 mm
END

#!/bin/sh
# Runs the built program, $PROGRAM, on long runs, and reads which strokes it lists as faint.
set -e
examples=$(dirname "$0")/../examples

expect_faint() {
  "$PROGRAM" "$@" > report
  sed -n '/^Faint/,$p' report > listed
  diff - listed
}

repeat() { for _ in $(seq "$1"); do cat "$2" "$examples/wipe.txt"; done; }

seq 60 | sed 's/^/circle 0,0 /' > disc
repeat 6 disc > discs
printf 'line 15,0 200,0\ncircle 0,0 15\ncircle 0,0 30\ncircle 0,0 50\n' > rings
expect_faint discs rings <<'END'
Faint strokes, on too little sand: 3
  rings:2
  rings:3
  rings:4
END

# More wipes bring the sand back.
repeat 5 /dev/null > wipes
expect_faint discs wipes rings < /dev/null

# A stroke is listed once, however many designs it shows in, and only if a wipe came before it.
printf 'circle 0,0 15\nline 15,0 200,0\npause 1\npause 1\n' > shown
expect_faint disc shown "$examples/wipe.txt" shown --steps /dev/null <<'END'
Faint strokes, on too little sand: 1
  shown:1
END

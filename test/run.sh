#!/bin/sh
# Runs the built program, $PROGRAM, in an empty folder.
set -e

echo 'line 0,0 20,0' > dash
"$PROGRAM" dash --steps steps > report
grep -q 'It takes' report
test -s steps

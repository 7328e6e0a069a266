#!/bin/sh
# Runs the built program, $PROGRAM, in an empty folder.
set -e

echo 'line 0,0 20,0' > dash
"$PROGRAM" dash > report
grep -q '1 stroke' report

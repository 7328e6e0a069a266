#!/bin/sh
# Runs the built program, $PROGRAM, with its report sent to a file.
set -e

echo 'line 0,0 20,0' > dash

for option in --steps --picture; do
  status=0
  "$PROGRAM" dash $option x > x 2> error || status=$?
  test $status = 2
  echo 'sand: x would overwrite the report' | diff - error
  test ! -s x
done

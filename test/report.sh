#!/bin/sh
# Runs the built program, $PROGRAM, with its report sent to a file.
set -e

echo 'line 0,0 20,0' > dash

for option in --steps --picture; do
  status=0
  "$PROGRAM" dash $option x > x 2> error || status=$?
  test $status = 2
  echo 'sand: x would overwrite the report' | diff - error
  test ! -s x
done

# However an output is named, and whichever file gets the report, a run that ends well has reported.
"$PROGRAM" dash > report
mkdir folder
ln -s . here
ln -s x soft
ln -s /dev/stdout stream
for option in --steps --picture; do
  for output in x ./x "$PWD/x" folder/../x here/x soft stream /dev/stdout /dev/stderr /dev/fd/3; do
    for target in x soft other; do
      echo old > x
      echo old > other
      status=0
      "$PROGRAM" dash $option "$output" >> $target 2>> error 3> third || status=$?
      if [ $status = 0 ]; then
        tail -c "$(wc -c < report)" $target | cmp -s report - || { echo "$option $output lost it"; exit 1; }
      else
        test $status = 2
        test $target != other
        test "$(cat x)" = old
      fi
    done
  done
done

# Pipes, devices and standard output's own names take the steps, and the report is still printed.
"$PROGRAM" dash --steps steps > /dev/null
cat steps report > both
for output in /dev/stdout /dev/fd/1 stream; do
  "$PROGRAM" dash --steps $output > x
  cmp both x
  "$PROGRAM" dash --steps $output | cmp both -
done

"$PROGRAM" dash --steps /dev/null > /dev/null
mkfifo pipe
cat pipe > x &
"$PROGRAM" dash --steps pipe > pipe
wait
cmp both x

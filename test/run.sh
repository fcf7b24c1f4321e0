#!/bin/sh
# Runs the built program, $PROGRAM, on the sample canal. It starts in an empty folder.
set -eu
sample=$(dirname "$0")/../samples/highline.csv

cat > expected <<'END'
turnout       -200 L/s  0 L/s  +200 L/s  +400 L/s
Mill Lateral   0:27:39   none   0:27:39   0:27:09
Orchard        1:09:09   none   1:09:09   1:06:36
Sand Hollow    2:26:35   none   2:26:35   2:20:35
Baker Ditch    3:12:52   none   3:12:52   3:04:48
Tail End       4:14:52   none   4:14:52   4:04:02
END
for stepper in fast reference; do
  "$PROGRAM" table "$sample" --from -200 --to 400 --by 200 --stepper "$stepper" > out
  diff expected out
done

# A table that couldn't be written mustn't look like a success.
code=0
"$PROGRAM" table "$sample" > /dev/full 2> err || code=$?
[ "$code" = 3 ]
grep -q 'the output is incomplete' err

#!/bin/sh
# Runs README.md's examples on the sample files, and compares what they print.
set -eu
here=$(dirname "$0")
sample=$here/../samples/highline.csv

cat > expected <<'END'
turnout       -200 L/s  0 L/s  +200 L/s  +400 L/s
Mill Lateral   0:27:39   none   0:27:39   0:27:09
Orchard        1:09:09   none   1:09:09   1:06:36
Sand Hollow    2:26:35   none   2:26:35   2:20:35
Baker Ditch    3:12:52   none   3:12:52   3:04:48
Tail End       4:14:52   none   4:14:52   4:04:02
END
for stepper in fast reference; do
  "$PROGRAM" table "$sample" --from -200 --to 400 --by 200 --stepper "$stepper" > out
  diff expected out
done

cat > expected <<'END'
move                change      flow
2027-06-14 00:30  +200 L/s  2200 L/s
2027-06-14 03:15  +150 L/s  2350 L/s
2027-06-14 14:45   -85 L/s  2265 L/s
2027-06-15 03:30  -200 L/s  2065 L/s

turnout        change            wanted              move              arrives
Orchard      +150 L/s  2027-06-14 06:00  2027-06-14 03:15  2027-06-14 05:46:46
Baker Ditch   -85 L/s  2027-06-14 18:00  2027-06-14 14:45  2027-06-14 18:09:43
Tail End     +200 L/s  2027-06-14 08:00  2027-06-14 00:30  2027-06-14 07:58:07
Tail End     -200 L/s  2027-06-15 08:00  2027-06-15 03:30  2027-06-15 08:01:06
END
"$PROGRAM" plan "$sample" "$here/../samples/orders.csv" --flow 2000 > plan
diff expected plan

cat > expected <<'END'
move                change      flow
2027-06-13 18:00  +350 L/s  2350 L/s
2027-06-14 14:45   -85 L/s  2265 L/s
2027-06-15 06:00  -200 L/s  2065 L/s

turnout        change            wanted              move              arrives
Orchard      +150 L/s  2027-06-14 06:00  2027-06-13 18:00  2027-06-13 20:31:46
Baker Ditch   -85 L/s  2027-06-14 18:00  2027-06-14 14:45  2027-06-14 18:09:43
Tail End     +200 L/s  2027-06-14 08:00  2027-06-13 18:00  2027-06-14 01:28:07
Tail End     -200 L/s  2027-06-15 08:00  2027-06-15 06:00  2027-06-15 10:31:06
END
"$PROGRAM" plan "$sample" "$here/../samples/orders.csv" --flow 2000 --shift 06:00-18:00 > plan
diff expected plan

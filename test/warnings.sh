#!/bin/sh
# Checks the built program's warnings for 400,000 orders at one turnout. That takes a second or two,
# where comparing every cut with every rise would take minutes.
set -eu
sample=$(dirname "$0")/../samples/highline.csv

# Each day has a break of two hours, which is overtaken, or of four, which isn't. The latest days
# come first, so the file's order isn't the plan's.
awk 'BEGIN {
  print "turnout,change_ls,wanted"
  line = 2
  for (day = 24999; day >= 0; day--) {
    date = sprintf("%d-%02d-%02d", 2000 + int(day / 336), 1 + int(day / 28) % 12, 1 + day % 28)
    is_short = day % 3 == 0
    for (farm = 0; farm < 8; farm++) {
      printf "Tail End,-200.000,%s 08:00\nTail End,200,%s %d:00\n", date, date, is_short ? 10 : 12
      if (is_short) print line > "expected"
      line += 2
    }
  }
}' > orders.csv
timeout 30 "$PROGRAM" plan "$sample" orders.csv --flow 1600 > plan 2> warnings
[ "$(grep -c '^Tail End' plan)" = 400000 ]
sed 's/^canal-lag: warning: the cut on line \([0-9]*\) .*/\1/' warnings | cmp - expected

# A reader that stops early doesn't lose any of them.
"$PROGRAM" plan "$sample" orders.csv --flow 1600 2> again | head -n 1 > /dev/null
cmp warnings again

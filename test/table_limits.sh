#!/bin/sh
# Runs the built program's tables at their limits, and compares the steppers at a real size.
set -eu
header=turnout,length_m,storage_m2,routing

# Runs both steppers on canal.csv, and leaves their table in the file fast.
compare() {
  "$PROGRAM" table canal.csv "$@" --stepper fast > fast
  "$PROGRAM" table canal.csv "$@" --stepper reference > reference
  cmp fast reference
}

# The largest changes, for a year, through the quickest and the slowest pools.
printf '%s\n' $header Quickest,1,1000,1000 Widest,1,100000000,1000 Slowest,1000000,100000000,0.001 \
  Beyond,1,100000000,0.001 > canal.csv
compare --from -1000000 --to 1000000 --by 1000000 --threshold 1 --wave-speed 0.1 --hours 8760
cat fast
grep -Eq '^Quickest +0:00:11 +none +0:00:11$' fast
grep -Eq '^Beyond +>8760:00:00 +none +>8760:00:00$' fast

# A canal of 100 unlike pools, where every change arrives within the horizon.
awk -v header=$header 'BEGIN {
  print header
  for (i = 1; i <= 100; i++) print "T" i "," 900 + i * 7919 % 3600 "," 6000 + i * 104729 % 18000 ",9.5"
}' > canal.csv
compare --from 10 --to 20010 --by 4000 --hours 120
[ "$(grep -Ec '^T[0-9]+( +[0-9]+:[0-9:]+){6}$' fast)" = 100 ]

# Two batches, either side of the largest change that fits a lane, through the slowest pool that does.
printf '%s\n' $header Slowest,900,27999,1 Quickest,1,1,1 Short,50,70,3 Long,4000,90001,7 \
  Slowest,900,27999,1 > canal.csv
compare --from 32704 --to 32831 --by 1 --threshold 32000 --hours 60
[ "$(grep -Ec '^[A-Za-z]+( +[0-9]+:[0-9:]+){128}$' fast)" = 5 ]

# The most columns that there can be.
printf '%s\n' $header Only,3,1,1 > canal.csv
"$PROGRAM" table canal.csv --from -1000000 --to 1000000 --by 1 > fast
[ "$(tail -n 1 fast | tr -s ' ' '\n' | grep -c '^0:00:03$')" = 1999982 ]
[ "$(tail -n 1 fast | tr -s ' ' '\n' | grep -c '^none$')" = 19 ]

# A very long canal of short pools, which each take two steps.
awk -v header=$header 'BEGIN { print header; for (i = 1; i <= 180000; i++) print "T" i ",1,1,1" }' \
  > canal.csv
"$PROGRAM" table canal.csv --to 100 | tail -n 1 | grep -Eq '^T180000 +100:00:00$'

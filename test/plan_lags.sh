#!/bin/sh
# Checks that a plan's lags are those of the built program's own table.
set -eu
sample=$(dirname "$0")/../samples/highline.csv
header=turnout,change_ls,wanted

# Prints the seconds from the move to the arrival, for the last order in the file plan.
planned_lag() {
  tail -n 1 plan | awk '{ split($(NF - 2), m, ":"); split($NF, a, ":")
    print (a[1] - m[1]) * 3600 + (a[2] - m[2]) * 60 + a[3] }'
}

# Each pair is a change, and its threshold at the usual share.
for pair in 1:1 -1:1 85:77 -85:9 500000:450000 -500000:50001; do
  change=${pair%:*}
  printf '%s\n' $header "Tail End,$change,2027-06-14 23:00" > orders.csv
  "$PROGRAM" plan "$sample" orders.csv --flow 500000 > plan
  lag=$("$PROGRAM" table "$sample" --from "$change" --to "$change" --threshold "${pair#*:}" |
    tail -n 1 | awk '{ split($NF, t, ":"); print t[1] * 3600 + t[2] * 60 + t[3] }')
  [ "$(planned_lag)" = "$lag" ]
done

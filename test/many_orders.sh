#!/bin/sh
# Plans 100,000 orders on a long canal, with and without a shift.
set -eu
here=$(dirname "$0")
awk -f "$here/long_canal.awk" > canal.csv
awk -f "$here/many_orders.awk" > orders.csv

# The flows add up, and every order is in the plan once.
"$PROGRAM" plan canal.csv orders.csv --flow 777 > plan
awk 'NF == 6 { flow += $3; if ($5 != 777 + flow) exit 1 } END { if (flow != 0) exit 1 }' plan
awk '/^T/ { print $1 "," $2 + 0 "," $4 " " $5 }' plan | sort > found
tail -n +2 orders.csv | sort | cmp - found

# With a shift, each order keeps its move if that was within it. Otherwise a rise goes back to the
# shift's last move, and a cut waits for its first.
"$PROGRAM" plan canal.csv orders.csv --flow 777 --shift 21:50-05:10 > shifted
awk 'NF == 6 && $2 > "05:10" && $2 < "21:50" { exit 1 }' shifted
grep '^T' plan > before
grep '^T' shifted | paste before - | awk '
  { clock = $7 > "05:10" && $7 < "21:50" ? ($2 > 0 ? "05:00" : "22:00") : $7 }
  $15 != $6 || $16 != clock { exit 1 }
  END { if (NR != 100000) exit 1 }'

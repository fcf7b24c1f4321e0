#!/bin/sh
# Checks the built program's plans against its own table, and runs it at the ends of its limits.
set -eu
here=$(dirname "$0")
sample=$here/../samples/highline.csv
header=turnout,change_ls,wanted

# The plans in README.md.
cat > expected <<'END'
move                change      flow
2027-06-14 00:30  +200 L/s  2200 L/s
2027-06-14 03:15  +150 L/s  2350 L/s
2027-06-14 14:45   -85 L/s  2265 L/s
2027-06-15 03:30  -200 L/s  2065 L/s

turnout        change            wanted              move              arrives
Orchard      +150 L/s  2027-06-14 06:00  2027-06-14 03:15  2027-06-14 05:46:46
Baker Ditch   -85 L/s  2027-06-14 18:00  2027-06-14 14:45  2027-06-14 18:09:43
Tail End     +200 L/s  2027-06-14 08:00  2027-06-14 00:30  2027-06-14 07:58:07
Tail End     -200 L/s  2027-06-15 08:00  2027-06-15 03:30  2027-06-15 08:01:06
END
"$PROGRAM" plan "$sample" "$here/../samples/orders.csv" --flow 2000 > plan
diff expected plan

cat > expected <<'END'
move                change      flow
2027-06-13 18:00  +350 L/s  2350 L/s
2027-06-14 14:45   -85 L/s  2265 L/s
2027-06-15 06:00  -200 L/s  2065 L/s

turnout        change            wanted              move              arrives
Orchard      +150 L/s  2027-06-14 06:00  2027-06-13 18:00  2027-06-13 20:31:46
Baker Ditch   -85 L/s  2027-06-14 18:00  2027-06-14 14:45  2027-06-14 18:09:43
Tail End     +200 L/s  2027-06-14 08:00  2027-06-13 18:00  2027-06-14 01:28:07
Tail End     -200 L/s  2027-06-15 08:00  2027-06-15 06:00  2027-06-15 10:31:06
END
"$PROGRAM" plan "$sample" "$here/../samples/orders.csv" --flow 2000 --shift 06:00-18:00 > plan
diff expected plan

# Prints the seconds from the move to the arrival, for the last order in the file plan.
planned_lag() {
  tail -n 1 plan | awk '{ split($(NF - 2), m, ":"); split($NF, a, ":")
    print (a[1] - m[1]) * 3600 + (a[2] - m[2]) * 60 + a[3] }'
}

# Each pair is a change, and its threshold at the usual share.
for pair in 1:1 -1:1 85:77 -85:9 500000:450000 -500000:50001; do
  change=${pair%:*}
  printf '%s\n' $header "Tail End,$change,2027-06-14 23:00" > orders.csv
  "$PROGRAM" plan "$sample" orders.csv --flow 500000 > plan
  lag=$("$PROGRAM" table "$sample" --from "$change" --to "$change" --threshold "${pair#*:}" |
    tail -n 1 | awk '{ split($NF, t, ":"); print t[1] * 3600 + t[2] * 60 + t[3] }')
  [ "$(planned_lag)" = "$lag" ]
done

# The largest orders, at the first and last times. These ten pools take exactly a year.
printf '%s\n' turnout,length_m,storage_m2,routing ,1000000,1,1 ,1000000,1,1 ,1000000,1,1 \
  ,153593,1,1 ,1,1,1 ,1,1,1 ,1,1,1 ,1,1,1 ,1,1,1 Far,1,1,1 > canal.csv
printf '%s\n' $header 'Far,-1000000,2099-12-31 23:59' 'Far,+1000000,2000-01-01 00:00' > orders.csv
cat > expected <<'END'
move                    change         flow
1999-01-01 00:00  +1000000 L/s  1000000 L/s
2099-01-01 00:00  -1000000 L/s        0 L/s

turnout        change            wanted              move              arrives
Far      +1000000 L/s  2000-01-01 00:00  1999-01-01 00:00  2000-01-01 00:00:00
Far      -1000000 L/s  2099-12-31 23:59  2099-01-01 00:00  2100-01-01 00:00:00
END
for stepper in fast reference; do
  "$PROGRAM" plan canal.csv orders.csv --flow 0 --every 1440 --wave-speed 0.1 --hours 8760 \
    --stepper "$stepper" > plan
  diff expected plan
done

# A shift of one minute takes each of those as far as it can go, which is a minute short of a day.
"$PROGRAM" plan canal.csv orders.csv --flow 0 --every 1 --wave-speed 0.1 --hours 8760 \
  --shift 00:01-00:01 > plan
grep -q '2000-01-01 00:00  1998-12-31 00:01  1999-12-31 00:01:00$' plan
"$PROGRAM" plan canal.csv orders.csv --flow 0 --every 1 --wave-speed 0.1 --hours 8760 \
  --shift 23:58-23:58 > plan
grep -q '2099-12-31 23:59  2099-01-01 23:58  2100-01-01 23:58:00$' plan

# 100,000 orders on a long canal, in which each rise is cut again a fortnight later.
awk -f "$here/long_canal.awk" > canal.csv
awk -v header=$header 'BEGIN {
  print header
  for (i = 0; i < 50000; i++) {
    month = sprintf("%d-%02d", 2000 + i % 100, 1 + int(i / 100) % 12)
    name = "T" 4 * (i % 73)
    change = 1 + i * 7919 % 997
    printf "%s,%d,%s-10 06:00\n%s,%d,%s-24 18:00\n", name, change, month, name, -change, month
  }
}' > orders.csv
"$PROGRAM" plan canal.csv orders.csv --flow 777 > plan
awk 'NF == 6 { flow += $3; if ($5 != 777 + flow) exit 1 } END { if (flow != 0) exit 1 }' plan
awk '/^T/ { print $1 "," $2 + 0 "," $4 " " $5 }' plan | sort > found
tail -n +2 orders.csv | sort | cmp - found

# With a shift, each order keeps its move if that was within it. Otherwise a rise goes back to the
# shift's last move, and a cut waits for its first.
"$PROGRAM" plan canal.csv orders.csv --flow 777 --shift 21:50-05:10 > shifted
awk 'NF == 6 && $2 > "05:10" && $2 < "21:50" { exit 1 }' shifted
grep '^T' plan > before
grep '^T' shifted | paste before - | awk '
  { clock = $7 > "05:10" && $7 < "21:50" ? ($2 > 0 ? "05:00" : "22:00") : $7 }
  $15 != $6 || $16 != clock { exit 1 }
  END { if (NR != 100000) exit 1 }'

# A plan that couldn't be written mustn't look like a success.
code=0
"$PROGRAM" plan canal.csv orders.csv --flow 777 > /dev/full 2> err || code=$?
[ "$code" = 3 ]
grep -q 'the output is incomplete' err

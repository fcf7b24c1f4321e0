#!/bin/sh
# Runs the built program's plans at the ends of their limits.
set -eu
header=turnout,change_ls,wanted

# The largest orders, at the first and last times. These ten pools take exactly a year.
printf '%s\n' turnout,length_m,storage_m2,routing ,1000000,1,1 ,1000000,1,1 ,1000000,1,1 \
  ,153593,1,1 ,1,1,1 ,1,1,1 ,1,1,1 ,1,1,1 ,1,1,1 Far,1,1,1 > canal.csv
printf '%s\n' $header 'Far,-1000000,2099-12-31 23:59' 'Far,+1000000,2000-01-01 00:00' > orders.csv
cat > expected <<'END'
move                    change         flow
1999-01-01 00:00  +1000000 L/s  1000000 L/s
2099-01-01 00:00  -1000000 L/s        0 L/s

turnout        change            wanted              move              arrives
Far      +1000000 L/s  2000-01-01 00:00  1999-01-01 00:00  2000-01-01 00:00:00
Far      -1000000 L/s  2099-12-31 23:59  2099-01-01 00:00  2100-01-01 00:00:00
END
for stepper in fast reference; do
  "$PROGRAM" plan canal.csv orders.csv --flow 0 --every 1440 --wave-speed 0.1 --hours 8760 \
    --stepper "$stepper" > plan
  diff expected plan
done

# A shift of one minute takes each of those as far as it can go, which is a minute short of a day.
"$PROGRAM" plan canal.csv orders.csv --flow 0 --every 1 --wave-speed 0.1 --hours 8760 \
  --shift 00:01-00:01 > plan
grep -q '2000-01-01 00:00  1998-12-31 00:01  1999-12-31 00:01:00$' plan
"$PROGRAM" plan canal.csv orders.csv --flow 0 --every 1 --wave-speed 0.1 --hours 8760 \
  --shift 23:58-23:58 > plan
grep -q '2099-12-31 23:59  2099-01-01 23:58  2100-01-01 23:58:00$' plan

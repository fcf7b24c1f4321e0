#!/bin/sh
# A table or a plan that couldn't be written mustn't look like a success.
set -eu
here=$(dirname "$0")

expect_lost_output() {
  code=0
  "$PROGRAM" "$@" > /dev/full 2> err || code=$?
  [ "$code" = 3 ]
  grep -q 'the output is incomplete' err
}

expect_lost_output table "$here/../samples/highline.csv"

awk -f "$here/long_canal.awk" > canal.csv
awk -f "$here/many_orders.awk" > orders.csv
expect_lost_output plan canal.csv orders.csv --flow 777

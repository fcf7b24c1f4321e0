#!/usr/bin/env bash
# Fails if the batches lose their speed, as they do when a loop over lanes stops being vectorized.
#
# It compares a change's cost in a batch with its cost alone, in processor time and at the best of
# three runs, so that a slow or busy machine makes little difference. A batch wins by about 40 times
# with AVX-512 and 16 times with AVX2, and by under 4 times if its hot loop is scalar.
set -eu
export LC_ALL=C

if grep -qsw avx512bw /proc/cpuinfo; then
  least_gain=20
elif grep -qsw avx2 /proc/cpuinfo; then
  least_gain=8
else
  echo "the batches' speed is only known for AVX2 and AVX-512" > "$SKIP_FILE"
  exit 0
fi

# $PROGRAM is only optimized with --thorough, so this makes its own build.
project=$(cd "$(dirname "$0")/.." && pwd)
optimized=$PWD/canal-lag
(cd "$project" && stet build -o "$optimized")
awk -f "$project/test/long_canal.awk" > canal.csv

# Prints the microseconds that each change takes, in a table of the changes FROM TO BY.
cost_of_each() {
  local TIMEFORMAT='%U %S'
  for _ in 1 2 3; do
    time "$optimized" table canal.csv --from "$1" --to "$2" --by "$3" > table || return
  done 2> times
  awk -v count=$((($2 - $1) / $3 + 1)) '
    NR == 1 || $1 + $2 < best { best = $1 + $2 }
    END { printf "%d", best * 1000000 / count }' times
}

# Takes two ranges of changes of the same mean size. The second has too few for a batch.
expect_gain() {
  batched=$(cost_of_each $1)
  alone=$(cost_of_each $2)
  echo "$batched us a change for $1, and $alone us for $2"
  if [ "$alone" -lt $((least_gain * batched)) ]; then
    echo "a batch should be $least_gain times as quick: look at stet asm take_strides_of"
    exit 1
  fi
}

expect_gain "10 10000 10" "2000 8000 2000"  # Strides of many lengths.
expect_gain "32704 32767 1" "32704 32767 21"  # The largest that fit, which take short ones.

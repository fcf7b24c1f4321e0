#!/bin/sh
# The bench needs a real clock. On this canal the fast stepper wins by about 100 times, so it has to
# be at least 10 even on a busy machine.
set -eu

"$PROGRAM" bench --pools 1 --pools 100 > out
cat out
grep -q '^1 pool, +500 L/s, [0-9,]* steps$' out
grep -A3 '^100 pools, +500 L/s, [0-9,]* steps$' out > long
grep -q '^reference ' long
grep -Eq '^fast .* [0-9,]{2,}\.[0-9]+x faster$' long

#!/bin/sh
# A long main canal that narrows toward its tail, for 1,501 changes, which go in batches.
set -eu
awk -f "$(dirname "$0")/long_canal.awk" > canal.csv
"$PROGRAM" table canal.csv --from -5000 --to 10000 --by 10 > table

# The reference would take minutes for all of them, so it checks every hundredth column.
"$PROGRAM" table canal.csv --from -5000 --to 10000 --by 1000 --hours 400 --stepper reference |
  awk 'NR > 1 { $1 = $1; print }' > expected
awk 'NR > 1 { line = $1; for (i = 2; i <= NF; i += 100) line = line " " $i; print line }' table > found
[ "$(wc -l < found)" -eq 225 ]
cmp expected found

#!/bin/sh
# Runs README.md's examples as they're written, with each stepper, and compares what they print.
set -eu
project=$(dirname "$0")/..
ln -s "$project/samples" samples
mkdir tmp

# An example is an indented block. It starts with "$ " and a command, and the rest is its output.
awk '
  /^    \$ / { n++; part = "command"; sub(/\$ /, "") }
  /^[^ ]/ { part = "" }
  part == "" { next }
  part == "command" {
    print substr($0, 5) > (n ".command")
    if (!/\\$/) part = "output"
    gap = ""
    next
  }
  /^$/ { gap = gap "\n"; next }
  { print gap substr($0, 5) > (n ".output"); gap = "" }
' "$project/README.md"

# There are two files, a table and three plans. Only the build and the bench show no output.
[ "$(ls ./*.output | wc -l)" -eq 6 ]

for option in "" "--stepper fast" "--stepper reference"; do
  printf '#!/bin/sh\nexec "$PROGRAM" "$@" %s\n' "$option" > tmp/canal-lag
  chmod +x tmp/canal-lag
  for expected in *.output; do
    sh "${expected%.output}.command" > found 2>&1
    diff "$expected" found
  done
done

#!/bin/sh
# Watching an hour of chaos on a 10 by 10 grid may take five times the processor time of not
# watching it, and has to give the same run.
set -eu

awk 'BEGIN {
  for (id = 0; id < 100; id++) {
    if (id % 10 > 0) print "link", id - 1, id
    if (id >= 10) print "link", id - 10, id
  }
}' > grid

# Takes a file for the output, and then the commands. Prints the milliseconds that they take.
cost() {
  out=$1
  shift
  { cat grid; printf '%s\n' "$@"; } > scenario
  ("$PROGRAM" scenario > "$out" && times > used) || exit 1
  awk -F '[ms]' 'NR == 2 { print int(($1 * 60 + $2) * 1000) }' used
}

plain=$(cost plain.out 'lose 10%' 'chaos 1h')
watched=$(cost watched.out watch 'lose 10%' 'chaos 1h' 'outages all' 'expect recovery 1h')
echo "$watched ms with a watch, and $plain ms without"
test "$watched" -le $((5 * plain))

grep -q 'outages since 0.000s: 9,900 of 9,900 flows' watched.out
grep -e 'chaos ends' -e 'no loops in' watched.out | diff plain.out -

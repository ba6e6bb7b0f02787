#!/bin/sh
# Watching an hour of chaos on a 10 by 10 grid may take five times the processor time of not
# watching it, and has to give the same run.
set -eu
. "$(dirname "$0")/helpers.sh"

{ grid_links; printf '%s\n' 'lose 10%' 'chaos 1h'; } > plain.mesh
{
  grid_links
  printf '%s\n' watch 'lose 10%' 'chaos 1h' 'outages all' 'expect recovery 1h'
} > watched.mesh

plain=$(timed_run plain.mesh plain.out)
watched=$(timed_run watched.mesh watched.out)
echo "$watched us with a watch, and $plain us without"
test "$watched" -le $((5 * plain))

grep -q 'outages since 0.000s: 9,900 of 9,900 flows' watched.out
grep -e 'chaos ends' -e 'no loops in' watched.out | diff plain.out -

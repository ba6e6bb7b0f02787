#!/bin/sh
# Puts a grid of 100 routers and a ring of 200 through every kind of fault, with the built program.
# The grid goes through it again with half of its links free, and with all of them. So do 100
# routers that are all linked for free.
set -eu
. "$(dirname "$0")/helpers.sh"

# The grid's costs are from 1 to 9, in one pattern along its rows and another down its columns.
grid_links | awk '{ print $0, 1 + $3 * ($3 - $2 == 1 ? 7 : 5) % 9 }' > grid
ring_links 200 > ring
printf '%s\n' settle 'lose 20%' 'repeat 20%' 'delay 0s..5s' 'chaos 2m' settle heal settle > trouble

# Takes a network's file, and its number of pairs of routers.
survives() {
  cat "$1" trouble | "$PROGRAM" > out
  tail -n 2 out | grep -q ": $2 pairs connected and reachable, 0 cut off"
  tail -n 1 out | grep -q 'no loops in'
}

survives grid 4,950
survives ring 19,900

awk '{ print $1, $2, $3, ($4 > 4 ? $4 : 0) }' grid > half_free
awk '{ print $1, $2, $3, 0 }' grid > all_free
survives half_free 4,950
survives all_free 4,950

awk 'BEGIN { for (a = 0; a < 100; a++) for (b = 0; b < a; b++) print "link", a, b, 0 }' > all_linked
survives all_linked 4,950

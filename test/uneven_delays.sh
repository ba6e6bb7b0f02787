#!/bin/sh
# While messages are only late or repeated, a ring of 20 and a 10 by 10 grid have ten minutes to
# recover. After that no route may change, and `settle` has to find them the cheapest already.
set -eu
. "$(dirname "$0")/helpers.sh"

ring_links 20 > ring
grid_links > grid

# Takes the commands that make the trouble.
recovers() {
  echo "$network, $free in 9 free: $*"
  { cat links; printf '%s\n' "$@" 'run 10m' 'trace routes' 'run 2m' settle; } | "$PROGRAM" > out
  tail -n 2 out | grep -q 'settled in 0.000s'
  if grep -q -e ' reaches ' -e 'has no route' out; then exit 1; fi
}

for network in ring grid; do
  for free in 0 4 9; do
    awk -v free=$free '{ print $0, (NR * 7 % 9 < free ? 0 : 1) }' $network > links
    recovers 'delay 0s..1s'
    recovers settle 'delay 0s..5s' 'restart 0'
    recovers settle 'delay 7s..8s' 'fail 0 1'
    recovers 'repeat 50%' 'delay 0s..8s' 'chaos 2m' heal
  done
done

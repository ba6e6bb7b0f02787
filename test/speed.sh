#!/bin/sh
# An event should cost about the same for each router in the network, however many links a router
# has. Each network is compared with a ring, in processor time, so a slow machine passes too.
set -eu
. "$(dirname "$0")/helpers.sh"

# Takes the number of routers, and reads their links. Prints the nanoseconds that an event takes for
# each router.
pace() {
  { cat; printf '%s\n' settle 'crash 1' settle heal settle; } > scenario
  micros=$(timed_run scenario out) || exit 1
  events=$(sed -n 's/.*no loops in \(.*\) events/\1/p' out | tr -d ,)
  echo $((micros * 1000 / (events * $1)))
}

ring=$(ring_links 150 | pace 150)

# Takes a name and the number of routers, and reads their links.
keeps_pace() {
  taken=$(pace "$2")
  echo "$1: $taken ns, against $ring ns for a ring"
  test "$taken" -le $((10 * ring))
}

awk 'BEGIN {
  for (a = 0; a < 100; a++) for (b = 0; b < a; b++) print "link", a, b, 1 + (a * 37 + b * 11) % 100
}' | keeps_pace '100 routers that are all linked' 100

# Every router is linked to the hubs, and other pairs by chance. Costs are drawn up to the dearest.
while read -r routers hubs chance dearest; do
  awk -v routers="$routers" -v hubs="$hubs" -v chance="$chance" -v dearest="$dearest" 'BEGIN {
    srand(1)
    for (a = 0; a < routers; a++) for (b = 0; b < a; b++) {
      if (b < hubs || rand() < chance) print "link", a, b, 1 + int(rand() * dearest)
    }
  }' | keeps_pace "$routers routers, $hubs hubs, chance $chance, costs to $dearest" "$routers"
done <<'END'
400 1 0 1
250 3 0 1000
200 2 0.02 5
100 1 0.6 1
100 1 0.6 1000000
END

#!/bin/sh
# Someone may have kept a scenario and a seed, so these runs have to stay as they are, down to each
# message. That's promised for a scenario with one `chaos` in which no message overtakes another, so
# the delay is only lowered when nothing is on its way. The checksums are from before updates had
# stamps, when `outages` didn't yet speak of flows that were cut off.
set -eu

# Takes the number of routers, the dearest cost, a seed, a delay, and the output's checksum and size.
is_unchanged() {
  awk -v routers="$1" -v dearest="$2" 'BEGIN {
    for (a = 0; a < routers; a++) for (b = 0; b < a; b++) {
      if (b == a - 1 || (a * 7 + b * 3) % 4 == 0) {
        printf "link %d %d %.0f\n", a, b, dearest - (a * 5 + b) % dearest
      }
    }
  }' > scenario
  printf '%s\n' 'trace messages' watch settle 'lose 20%' 'repeat 20%' "delay $4" 'chaos 6m' \
    routes 'lose 100%' "run $4" settle heal settle routes 'outages all' >> scenario
  "$PROGRAM" --seed "$3" scenario > whole
  sed 's/; [0-9,]* flows* cut off, for up to .*//' whole > out
  echo "$*: $(cksum < out)"
  test "$(cksum < out)" = "$5 $6"
}

is_unchanged 5 1 1 0s 2024358131 234808
is_unchanged 9 1 2 5s 208692916 870249
is_unchanged 9 3 3 0s 958299170 1058376
is_unchanged 12 40 4 300ms 3970622744 2000648
is_unchanged 7 4294967295 5 20s 2498535357 478759

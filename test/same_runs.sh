#!/bin/sh
# Someone may have kept a scenario and a seed, so these runs have to stay as they are, down to each
# message. The checksums are from before a link could cost 0.
set -eu

# Takes the number of routers, the dearest cost, a seed, and the output's checksum and size.
is_unchanged() {
  awk -v routers="$1" -v dearest="$2" 'BEGIN {
    for (a = 0; a < routers; a++) for (b = 0; b < a; b++) {
      if (b == a - 1 || (a * 7 + b * 3) % 4 == 0) {
        printf "link %d %d %.0f\n", a, b, dearest - (a * 5 + b) % dearest
      }
    }
  }' > scenario
  printf '%s\n' 'trace messages' watch settle 'chaos 3m' 'lose 20%' 'repeat 20%' 'delay 0s..5s' \
    'chaos 3m' routes settle heal settle routes 'outages all' >> scenario
  "$PROGRAM" --seed "$3" scenario > out
  echo "$*: $(cksum < out)"
  test "$(cksum < out)" = "$4 $5"
}

is_unchanged 5 1 1 4211566026 233057
is_unchanged 9 1 2 2722423207 1103192
is_unchanged 9 3 3 1374025363 1083779
is_unchanged 12 40 4 859204557 3930555
is_unchanged 7 4294967295 5 756483095 772788

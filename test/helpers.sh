# What the scripts share. This isn't a test itself, so it doesn't begin with #!.

# Takes a number of routers, and prints the links of a ring of them.
ring_links() {
  awk -v size="$1" 'BEGIN { for (id = 0; id < size; id++) print "link", id, (id + 1) % size }'
}

# Prints the links of a 10 by 10 grid. Each router's links go to the one before it in its row, and
# then to the one above it.
grid_links() {
  awk 'BEGIN {
    for (id = 0; id < 100; id++) {
      if (id % 10 > 0) print "link", id - 1, id
      if (id >= 10) print "link", id - 10, id
    }
  }'
}

# Takes a scenario's file, and a file for its output. Runs it, and prints the microseconds that it
# took in processor time, which other work on the machine doesn't add to.
timed_run() {
  ("$PROGRAM" "$1" > "$2" && times > used) || exit 1
  awk -F '[ms]' 'NR == 2 { printf "%.0f\n", ($1 * 60 + $2) * 1e6 }' used
}

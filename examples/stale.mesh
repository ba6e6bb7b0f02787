# B restarts, and is then offered an old route to A that leads back through B itself.
#
#   A --1-- B --1-- C
#    \------9------/
link A B
link B C
link A C 9
settle
path C A

delay 3s C B      # C's updates reach B late...
lose 100% B C     # ...and C hears nothing from B, so it keeps B as its next hop.
run 4s
fail A B
restart B
run 5s
path B A          # B has turned C's offer down.
path C A

settle
path B A
routes B

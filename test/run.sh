#!/bin/sh
# Tests the output and exit codes of the built program, $PROGRAM. It runs in an empty folder.
set -eu

cat > line.mesh <<'END'
link A B
link B C
settle
fail B C
settle
path A C
END
"$PROGRAM" line.mesh > out
grep -q '3 pairs connected and reachable, 0 cut off' out
grep -q '1 pair connected and reachable, 2 cut off' out
grep -q 'A: lost, A has no route' out
grep -q 'no loops in' out

"$PROGRAM" < line.mesh | diff out -

code=0
echo 'link A A' | "$PROGRAM" > out 2> err || code=$?
test "$code" = 2
test ! -s out
grep -q "line 1: A can't be linked to itself" err

code=0
printf '%s\n' 'link A B' watch settle 'expect recovery 0s' | "$PROGRAM" > out || code=$?
test "$code" = 3
grep -q 'missed by 2 flows' out
grep -q 'no loops in' out

code=0
"$PROGRAM" line.mesh >&- 2> err || code=$?
test "$code" = 101

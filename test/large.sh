#!/bin/sh
# Runs a large order with faults through the built program, $PROGRAM.
set -eu

sed 's/size M 5/size M 19993/' "$(dirname "$0")/../jobs/team-shirts.job" > large.job
"$PROGRAM" run large.job --speed 1000000 --fault-percent 2 < /dev/null > out

# The order is filled exactly, and each loss in the total has a line of its own.
listed=$(grep -c '^#' out)
grep -Eq "^total +20000 +20000 +$listed +0$" out || { head -n 12 out; exit 1; }

# So is one with wet inks, which needs a wipe for each 48 shirts that were printed on wet ink.
sed 's/size M 48/size M 19904/; s/for 60/for 2/' "$(dirname "$0")/../jobs/wet-on-wet.job" > wet.job
"$PROGRAM" run wet.job --speed 1000000 --fault-percent 2 < /dev/null > out

listed=$(grep -c '^#' out)
grep -Eq "^total +20000 +20000 +$listed +0$" out || { head -n 12 out; exit 1; }
lost_uncounted=$(grep -Ec '^#.* [1-5] \(' out)
wipes=$(((20000 + listed - lost_uncounted - 1) / 48))
grep -q "cycles and $wipes wipes" out || { echo "expected $wipes wipes"; head -n 2 out; exit 1; }

# An order for a billion is changed in each of 5,000 cycles, and each change is answered.
sed 's/size M 5/size M 1000000000/' "$(dirname "$0")/../jobs/team-shirts.job" > changed.job
changes=$(seq 5000 | sed 's/.*/--size &:M:&/')
"$PROGRAM" run changed.job --speed 1000000 --size 1:S:5000 $changes < /dev/null > out 2> err

grep -Eq '^total +10004 +10004 +0 +0$' out || { head -n 12 out; exit 1; }
[ "$(grep -c 'size M is now' err)" = 5000 ] || { tail -n 3 err; exit 1; }

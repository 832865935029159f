#!/bin/sh
# Runs a large order with faults through the built program, $PROGRAM.
set -eu

sed 's/size M 5/size M 19993/' "$(dirname "$0")/../jobs/team-shirts.job" > large.job
"$PROGRAM" run large.job --speed 1000000 --fault-percent 2 < /dev/null > out

# The order is filled exactly, and each loss in the total has a line of its own.
listed=$(grep -c '^#' out)
grep -Eq "^total +20000 +20000 +$listed +0$" out || { head -n 12 out; exit 1; }

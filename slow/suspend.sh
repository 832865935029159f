#!/bin/sh
# Suspends the built program, $PROGRAM, for longer than it waits for a station, as Ctrl-Z would. It
# has to carry on afterward. This takes over a minute.
set -eu

"$PROGRAM" run "$(dirname "$0")/../jobs/team-shirts.job" --speed 30 < /dev/null &
press=$!
sleep 1.1  # The stations are at work in the sixth cycle.
kill -STOP "$press"
sleep 65
kill -CONT "$press"
wait "$press"

#!/bin/sh
# Sends a real signal to the built program, $PROGRAM, in the middle of an order.
set -eu

sed 's/size M 5/size M 1000000000/' "$(dirname "$0")/../jobs/team-shirts.job" > endless.job

: > out
"$PROGRAM" run endless.job --watch < /dev/null > out &
press=$!
trap 'kill -KILL "$press" 2> /dev/null || true' EXIT

tries=0
until grep -q '#5' out; do
  tries=$((tries + 1))
  [ "$tries" -le 300 ] || { echo "the press never loaded a fifth shirt"; exit 1; }
  sleep 0.1
done

kill -TERM "$press"
code=0
wait "$press" || code=$?
trap - EXIT
[ "$code" = 1 ] || { echo "expected exit code 1, but got $code"; exit 1; }

# Every shirt that was loaded came off the wheel as a good one.
loaded=$(grep -o '#[0-9]*' out | sort -u | wc -l)
grep -Eq "^total +1000000007 +$loaded +0 " out || { cat out; exit 1; }

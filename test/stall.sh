#!/bin/sh
# Pauses and halts the built program, $PROGRAM, while nobody reads what --watch prints, as under
# `| less`.
set -eu

# A color whose name is longer than a pipe can hold makes the output stall in the first cycle.
color=$(head -c 2000000 /dev/zero | tr '\0' x)
sed '/^station unload/d' "$(dirname "$0")/../jobs/team-shirts.job" > wide.job
printf 'station print %s\nstation unload\n' "$color" >> wide.job
mkfifo keys screen

start_stalled() {
  : > err
  "$PROGRAM" run wide.job --watch < keys > screen 2> err &
  press=$!
  trap 'kill -KILL "$press" 2> /dev/null || true' EXIT
  exec 3> keys 4< screen

  # This reads past the line about laps, and a little way into the first cycle's output.
  dd bs=1 count=40 <&4 > /dev/null 2>&1
}

await_notice() {
  tries=0
  until grep -q "$1" err; do
    tries=$((tries + 1))
    [ "$tries" -le 200 ] || { echo "the program never said '$1'"; exit 1; }
    sleep 0.1
  done
}

# The wheel mustn't turn once the output is read again.
expect_halt_in_first_cycle() {
  await_notice halting
  ending=$(grep ' after ' <&4)
  exec 3>&- 4<&-
  code=0
  wait "$press" || code=$?
  trap - EXIT
  if [ "$code $ending" != '3 Halted by the operator after 1 cycle.' ]; then
    echo "got exit code $code, and: $ending"
    exit 1
  fi
}

start_stalled
echo halt >&3
expect_halt_in_first_cycle

# The press is still while it waits for the reader, and says so.
start_stalled
echo pause >&3
await_notice 'paused: the press is still'
echo halt >&3
expect_halt_in_first_cycle

start_stalled
kill -INT "$press"
await_notice stopping
kill -INT "$press"
expect_halt_in_first_cycle

# A size that's typed meanwhile is made once the output is read, before anything more is loaded.
start_stalled
printf 'size S 1\nsize M 0\nsize L 0\npause\n' >&3
await_notice 'paused: the press is still'
echo resume >&3
await_notice resuming
grep -Eq '^total +1 +1 +0 +0$' <&4 || { echo "the order wasn't cut to one shirt"; cat err; exit 1; }
wait "$press"
trap - EXIT

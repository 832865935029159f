#!/bin/sh
# Tests the output and exit codes of the built program, $PROGRAM. It runs in an empty folder.
set -eu

# Runs a command, saves what it prints in the files out and err, and checks its exit code.
expect_exit() {
  expected_code=$1
  shift
  code=0
  "$@" > out 2> err || code=$?
  if [ "$code" != "$expected_code" ]; then
    echo "$*: expected exit code $expected_code, but got $code: $(cat err)"
    exit 1
  fi
}

expect_text() {
  grep -qF -- "$2" "$1" || { echo "expected '$2' in $1, but got: $(cat "$1")"; exit 1; }
}

job=$(dirname "$0")/../jobs/team-shirts.job

expect_exit 0 "$PROGRAM" plan "$job"
expect_text out 'Each shirt needs 3 laps.'

expect_exit 0 "$PROGRAM" run "$job" --speed 1000
expect_text out 'Order filled after 51 cycles.'

expect_exit 2 "$PROGRAM" plan missing.job
expect_text err 'no such file or folder'

# A report that can't be written comes on standard error.
expect_exit 0 "$PROGRAM" run "$job" --speed 1000
{ echo "carousel: the report couldn't be written, so here it is"; sed 1d out; } > rescued

expect_exit 101 sh -c '"$0" run "$1" --speed 1000 < /dev/null > /dev/full' "$PROGRAM" "$job"
cmp err rescued

# The pipe's reader is gone before the program starts.
mkfifo pipe
exec 3<> pipe 4> pipe 3<&-
expect_exit 141 sh -c '"$0" run "$1" --speed 1000 < /dev/null >&4' "$PROGRAM" "$job"
cmp err rescued

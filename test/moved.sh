#!/bin/sh
# Checks that a runner of the built program, $PROGRAM, keeps to its own folder when that's moved or
# removed, and another firing takes its name.
set -eu

runner=
trap '[ -z "$runner" ] || kill -KILL "$runner" 2> /dev/null || true' EXIT

fail() {
  echo "$1"
  exit 1
}

# A slow machine only adds outages, so the limits for giving up are out of reach.
schedule_with_soak() {
  cat <<END
ramp to 100 at 360/h
soak $1
ramp to 90 at 100/h
heat at most 360/h
tolerance 2 degrees
continue within 2 degrees and 5m
reheat at 200/h
give up past 200 degrees or 999h
END
}

schedule_with_soak 30m > first.txt
schedule_with_soak 1m > second.txt

# Takes the exit code that the first runner should end with, and the command that frees the name.
# The first runner is frozen meanwhile, so that it's sure to outlive the second.
try() {
  expected=$1
  shift
  rm -rf firing
  "$PROGRAM" fire first.txt firing --speed 600 > out 2>&1 &
  runner=$!
  for _ in $(seq 1200); do
    if [ -f firing/account.txt ]; then break; fi
    sleep 0.05
  done

  kill -STOP "$runner"
  "$@"
  "$PROGRAM" fire second.txt firing --speed 600 > /dev/null
  second=$(cat firing/*)

  kill -CONT "$runner"
  code=0
  wait "$runner" || code=$?
  runner=
  [ "$(cat firing/*)" = "$second" ] || fail "after '$*', the first runner took over the second kiln"
  [ "$code" = "$expected" ] || fail "after '$*', expected exit code $expected, but got $code"
}

try 0 mv firing moved
grep -q '^Fired, with every soak held in full' moved/account.txt || fail "it didn't finish"
try 1 rm -r firing

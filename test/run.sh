#!/bin/sh
# Takes the built program, $PROGRAM, through a real kill, a freeze and a SIGTERM in one firing.
set -eu

runner=
trap '[ -z "$runner" ] || kill -KILL "$runner" 2> /dev/null || true' EXIT

fail() {
  echo "$1"
  cat firing/account.txt
  exit 1
}

# Waits until the account has this text.
await() {
  for _ in $(seq 1200); do
    if "$PROGRAM" account firing 2> /dev/null | grep -qE -- "$1"; then return; fi
    sleep 0.05
  done
  fail "the account never had '$1'"
}

# Waits for the runner to end, and checks its exit code.
expect_exit() {
  code=0
  wait "$runner" || code=$?
  runner=
  [ "$code" = "$1" ] || fail "expected exit code $1, but got $code"
}

# A slow machine only adds outages, so the limits for giving up are out of reach.
cat > schedule.txt <<END
ramp to 140 at 360/h
soak 1h
ramp to 100 at 100/h
heat at most 360/h
tolerance 2 degrees
continue within 2 degrees and 5m
reheat at 200/h
give up past 200 degrees or 999h
END

"$PROGRAM" fire schedule.txt firing --speed 600 > out &
runner=$!
await 'Unfinished .* stage 2 with [0-9]+m'
if "$PROGRAM" resume firing 2> err; then fail "a second runner was let in"; fi
grep -q 'another runner' err

# Two seconds are twenty minutes to the kiln, and none of them is soak time.
kill -KILL "$runner"
expect_exit 137
soaked=$("$PROGRAM" account firing | sed -n 's/^Unfinished .* with \(.*\) soaked\.$/\1/p')
sleep 2
"$PROGRAM" resume firing > out &
runner=$!
await 'Stage 2 ended'

kill -STOP "$runner"
sleep 1
kill -CONT "$runner"
await 'Cooling on from here'
kill -TERM "$runner"
expect_exit 143
if grep -q target firing/kiln.json; then fail "the elements were left on"; fi
sed -n 2p out | grep -qF "with $soaked soaked" || fail "the soak didn't resume from $soaked"
sed -n 3p out | grep -qF 'Reheating gently' || fail "the kiln wasn't reheated"

"$PROGRAM" resume firing > out
grep -q '^Fired, with every soak held in full' firing/account.txt || fail "it didn't finish"

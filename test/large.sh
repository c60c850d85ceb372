#!/bin/sh
# Checks a schedule that's far longer than any potter's, with the built program, $PROGRAM.
set -eu

{
  seq 30000 | sed 's/.*/ramp to 600 at 60\/h\nsoak 5m\nramp to 500 at 100\/h/'
  echo 'heat at most 150/h'
  echo 'tolerance 5 degrees'
  echo 'continue within 15 degrees and 10m'
  echo 'reheat at 80/h'
  echo 'give up past 300 degrees or 3h'
} > schedule.txt

"$PROGRAM" check schedule.txt > out
[ "$(wc -l < out)" -eq 90001 ]
[ "$(tail -n 1 out)" = 'about 82508h in all' ]

# Output that's lost is a failure like any other.
code=0
"$PROGRAM" check schedule.txt > /dev/full 2> err || code=$?
[ "$code" = 1 ] || { echo "with a full disk, expected exit code 1, but got $code"; exit 1; }

# The largest schedule is accepted.
padding=$((2000000 - $(wc -c < schedule.txt)))
head -c "$padding" /dev/zero | tr '\0' '#' >> schedule.txt
"$PROGRAM" check schedule.txt | cmp - out

# A larger one is refused, and the rest of it isn't read, so its writer can't finish.
mkfifo pipe
head -c 20000000 /dev/zero > pipe 2> /dev/null &
writer=$!
code=0
"$PROGRAM" check pipe 2> err || code=$?
if wait "$writer"; then echo "the whole of a schedule that's too large was read"; exit 1; fi
[ "$code" = 2 ] || { echo "for too large a schedule, expected exit code 2, but got $code"; exit 1; }
grep -q 'too large' err

# A forecast adds up nearly as many steps as a schedule can have. The ramps give 934.9 s of the
# cone's 1,560, and each soak gives 1/512 s, which comes to 89.97%.
{
  echo 'ramp to 1060 at 100/h'
  seq 240000 | sed 's/.*/soak 1s/'
  echo 'ramp to 1222 at 100/h'
  echo 'ramp to 80 at 100/h'
  grep -v '^ramp\|^soak\|^#' schedule.txt
  echo 'fire to cone 6 and accept 50%'
} > cone.txt

"$PROGRAM" check cone.txt > out
[ "$(tail -n 1 out)" = 'cone 6 only gets to 89%' ]

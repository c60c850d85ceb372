# Reviews

## 2027-01-07, at 99f0279
One bug was found, and it's a small one.

I tried, with the built program:
- 167 random firings, with dips, cones, forgiving, kills and SIGTERM. Each outage's decision and
  each exit code matched a separate model of README.md's rules, and no final cooling got hotter.
- Reboots, by editing the saved clocks: either side of the time for forgiving, and a date set back.
- Odd times, numbers and encodings, and three 2 MB schedules. The slowest, with 120,000 stages and
  32,000 bands, is checked in 10 s.
- 1,600 edits of firing.json and one cut short, with no panic. Links, six runners at once, `nohup`,
  closed streams, and a log at its size limit.

A real suspend, reboot or power cut wasn't tried.

### Bug 1: after a reheat has finished, a slight outage in that stage still gets the reheating rate
**Input.** Save this as slight.txt:

    ramp to 300 at 300/h
    soak 6h
    ramp to 250 at 100/h
    heat at most 300/h
    tolerance 2 degrees
    continue within 15 degrees and 15m
    reheat at 20/h
    give up past 300 degrees or 3h

Then give its soak an outage of 20m, and one of 10m well after the heat is back:

    timeout -s KILL 7 kiln fire slight.txt demo --speed 600; sleep 2
    timeout -s KILL 9 kiln resume demo; sleep 1
    timeout -s KILL 5 kiln resume demo

**The right answer** to the second is `heat from 290.6 to 300 °C at 300/h`, which takes 2 minutes.
README.md says of `continue within`: "After an outage this slight, go on at the schedule's own
rate". The reheat was over, as the kiln had been soaking at 300 °C again for half an hour. The same
outage gets 300/h if there was no reheat before it.

**What it did.** It says that it's continuing, but shows and follows the reheating rate, which takes
28 minutes:

      3:10   290.6 °C  OUTAGE: no readings for 10m11s.
                       It was at 300 °C, in stage 2 with 43m30s of 6h soaked.
                       Continuing: it lost 9.4 degrees, which is slight.
                         stage 2: heat from 290.6 to 300 °C at 20/h

It happens in the top soak of examples/glaze.txt too: after a 20m outage and its reheat, a 4m one
climbs at 80/h and not 100/h. No limit is broken, but the tiles stay near their peak for longer.

### For the owner to decide
I saw each of these. They follow the tickets, README.md or NOTES.md, but could hurt a potter.
1. **A forgiven outage can still lose the firing.** With `forgive outages below 600 for 5h` and
   `give up past 300 degrees or 3h`, 4h52m away in a soak at 550 °C was forgiven. A 10m outage early
   in the climb back didn't fit. It cost 3 degrees, but ended in `Giving up: it lost 370.4 degrees`.
2. **"Forgiven" can come with a lost soak.** An 8m outage in a 4h soak at 480 °C in the final
   cooling says `Continuing: an outage below 600 °C is forgiven.` It then drops the remaining 3h16m,
   and exits with 3. This is the open question in NOTES.md.
3. **A schedule that `check` passes can be underfired with no outage.** The forecast is a little
   above the real count. Take the glaze with 1222 for 1220, `soak 10m30s` at the top, and
   `fire to cone 6 and accept 100%`. `check` says `cone 6 is due in stage 4`, but the firing ends
   `Underfired`, at 99%, and exits with 3.
4. **account.txt is replaced without warning.** `fire` overwrites one that's already in the folder.
   `resume` on a finished firing, as at every boot, wipes any notes that the potter added to it.
5. **SIGHUP stops a firing,** so a closed terminal or a dropped ssh session would too, and the time
   until `resume` counts toward giving up. `nohup` prevents that, but README.md doesn't say so.
6. **A date that's set back at a reboot gives up even a cold firing** that has a `forgive` line. Its
   entry says `at least 30m5s`, but the summary gives `30m5s away` as if it were known.

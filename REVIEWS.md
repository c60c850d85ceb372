# Reviews

## 2027-01-07, at 99f0279
One bug was found, and it's a small one.

I tried, with the built program:
- 167 random firings, with dips, cones, forgiving, kills and SIGTERM. Each outage's decision and
  each exit code matched a separate model of README.md's rules, and no final cooling got hotter.
- Reboots, by editing the saved clocks: either side of the time for forgiving, and a date set back.
- Odd times, numbers and encodings, and three 2 MB schedules. The slowest, with 120,000 stages and
  32,000 bands, is checked in 10 s.
- 1,600 edits of firing.json and one cut short, with no panic. Links, six runners at once, `nohup`,
  closed streams, and a log at its size limit.

A real suspend, reboot or power cut wasn't tried.

### Bug 1: after a reheat has finished, a slight outage in that stage still gets the reheating rate
**Input.** Save this as slight.txt:

    ramp to 300 at 300/h
    soak 6h
    ramp to 250 at 100/h
    heat at most 300/h
    tolerance 2 degrees
    continue within 15 degrees and 15m
    reheat at 20/h
    give up past 300 degrees or 3h

Then give its soak an outage of 20m, and one of 10m well after the heat is back:

    timeout -s KILL 7 kiln fire slight.txt demo --speed 600; sleep 2
    timeout -s KILL 9 kiln resume demo; sleep 1
    timeout -s KILL 5 kiln resume demo

**The right answer** to the second is `heat from 290.6 to 300 °C at 300/h`, which takes 2 minutes.
README.md says of `continue within`: "After an outage this slight, go on at the schedule's own
rate". The reheat was over, as the kiln had been soaking at 300 °C again for half an hour. The same
outage gets 300/h if there was no reheat before it.

**What it did.** It says that it's continuing, but shows and follows the reheating rate, which takes
28 minutes:

      3:10   290.6 °C  OUTAGE: no readings for 10m11s.
                       It was at 300 °C, in stage 2 with 43m30s of 6h soaked.
                       Continuing: it lost 9.4 degrees, which is slight.
                         stage 2: heat from 290.6 to 300 °C at 20/h

It happens in the top soak of examples/glaze.txt too: after a 20m outage and its reheat, a 4m one
climbs at 80/h and not 100/h. No limit is broken, but the tiles stay near their peak for longer.

### For the owner to decide
I saw each of these. They follow the tickets, README.md or NOTES.md, but could hurt a potter.
1. **A forgiven outage can still lose the firing.** With `forgive outages below 600 for 5h` and
   `give up past 300 degrees or 3h`, 4h52m away in a soak at 550 °C was forgiven. A 10m outage early
   in the climb back didn't fit. It cost 3 degrees, but ended in `Giving up: it lost 370.4 degrees`.
2. **"Forgiven" can come with a lost soak.** An 8m outage in a 4h soak at 480 °C in the final
   cooling says `Continuing: an outage below 600 °C is forgiven.` It then drops the remaining 3h16m,
   and exits with 3. This is the open question in NOTES.md.
3. **A schedule that `check` passes can be underfired with no outage.** The forecast is a little
   above the real count. Take the glaze with 1222 for 1220, `soak 10m30s` at the top, and
   `fire to cone 6 and accept 100%`. `check` says `cone 6 is due in stage 4`, but the firing ends
   `Underfired`, at 99%, and exits with 3.
4. **account.txt is replaced without warning.** `fire` overwrites one that's already in the folder.
   `resume` on a finished firing, as at every boot, wipes any notes that the potter added to it.
5. **SIGHUP stops a firing,** so a closed terminal or a dropped ssh session would too, and the time
   until `resume` counts toward giving up. `nohup` prevents that, but README.md doesn't say so.
6. **A date that's set back at a reboot gives up even a cold firing** that has a `forgive` line. Its
   entry says `at least 30m5s`, but the summary gives `30m5s away` as if it were known.

## 2027-01-07, again, at 95e827d
One more bug was found. The code hasn't changed since the review above, so bug 1 still stands.

I tried what that review didn't, with the built program:
- Outages at the start and the end of a soak, with tolerances of 5 to 15 degrees, comparing each
  revised schedule and forecast with what the kiln then did.
- 120 random firings begun by three earlier versions, with kills, freezes and upgrades on the way.
  Each one's account read as before, and this version finished it.
- 576 runs with a kill, SIGTERM, a full disk or a disk error set for a chosen system call, and a
  SIGTERM during a slow sync. Each firing of the 576 could be finished, with no stray file left.
- 2,000 restarts of one firing, and three of a firing with 249,000 stages.
- An older firing.json put back, account.txt made a link during a firing, a second firing in a hot
  kiln, one folder inside another, and schedules through pipes.

A real suspend, reboot or power cut still wasn't tried.

### Bug 2: a gentle reheat can stop before the heat is back, and the rest is won at full rate
**Input.** Save this as back.txt:

    ramp to 300 at 300/h
    soak 20m
    ramp to 400 at 300/h
    ramp to 380 at 100/h
    heat at most 300/h
    tolerance 15 degrees
    continue within 5 degrees and 5m
    reheat at 20/h
    give up past 300 degrees or 3h

Then give it an outage of 13m, late in its soak:

    timeout -s KILL 7.3 kiln fire back.txt demo --speed 600; sleep 1.3
    kiln resume demo

**The right answer** is to heat no faster than 20/h until the kiln is back at 300 °C, which takes
38 minutes. The revised schedule says so, and README.md says of `reheat at`: "win back the lost heat
no faster than this". It also lists as proved that a reheat is "no faster than the reheating rate
until that heat is back".

**What it did.** It won back 1.4 degrees gently, and the other 11.3 at 300/h. It was at 400 °C
after 28 minutes, when it should still have been below 300. It exited with 0, and gave no warning:

      1:25   287.3 °C  OUTAGE: no readings for 13m10s.
                       It was at 300 °C, in stage 2 with 15m of 20m soaked.
                       Reheating gently: it lost 12.7 degrees.
                         stage 2: heat from 287.3 to 300 °C at 20/h
                         stage 2: soak at 300 °C for 5m
                         stage 3: heat from 300 to 400 °C at 300/h
                         ...
      1:31   288.7 °C  Stage 2 ended: soaked 20m of 20m at 300 °C.
      1:53     400 °C  Stage 3 ended: the ramp to 400 °C.

With the example glaze's tolerance of 5, a 22m outage with 1m of the soak left ended the reheat at
295.5 °C. So the harm is small at a tight tolerance. No `heat at most` limit was broken.

### For the owner to decide
I saw each of these too. They follow the tickets, README.md or NOTES.md, but could hurt a potter.
1. **A slight outage can underfire the tiles, just after saying that the cone is due.** Take
   `ramp to 1220 at 100/h`, `soak 11m`, `ramp to 1100 at 150/h` and `fire to cone 6 and accept 90%`,
   with the glaze's overall heating limit and outage limits, and `tolerance 15 degrees`. Left alone,
   it's fired, at 94%. After a 4m43s outage as the soak began, it showed a climb of 13.5 degrees,
   then the 11m soak, and `cone 6 is due in stage 2, after about 15m`. It began to cool after 11m,
   and ended `Underfired`, at 87%. A revised schedule shows the soak after the climb, but the runner
   counts soak time during it, once within the tolerance. Which of the two is wanted?
2. **A schedule that would reach its cone can be refused.** `ramp to 1222 at 9999/h` and `soak 15m`,
   with `accept 90%`, is refused as `cone 6 only gets to 58%`. With `accept 50%` it runs, and the
   cone comes down, since the kiln is slower than the forecast assumes. So a potter who lengthens
   the soak to suit the forecast is going by a figure that's 42 points too low.
3. **An older firing.json reheats a firing that had begun its final cooling.** I put back a copy
   from the soak at 300 °C, as from a backup, with the kiln cooled to 270 °C and kiln.json left as it
   was. `resume` took it for an outage, reheated to 300 °C, soaked again, and exited with 0.
4. **Trouble with account.txt alone stops the firing,** though `kiln account` can always remake it.
   Once it was replaced by a link, the runner stopped at the next event, and each `resume` added an
   outage and exited with 1. The message does name the cause, but only to someone who's watching.

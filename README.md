# Resume a kiln firing

Firing glazed tiles takes about a day, and a power cut in the middle can ruin them. `kiln` is a
Linux program that fires a simulated kiln to a potter's schedule, and saves its progress as it goes.
After a kill, a freeze or a power cut, it works out how long it was away and how much heat was lost.
Then it continues, reheats gently, or gives up and cools, as the potter's limits say. It also writes
an account of the firing.

A schedule is a list of *stages*, with those limits. A *ramp* is a stage that heats or cools the
kiln at a steady rate, in degrees an hour. A *soak* is one that holds its temperature for a time.
The *final cooling* begins at the first falling ramp that no rising ramp follows, and it may have
soaks of its own. This is [examples/glaze.txt](examples/glaze.txt):

    # A cone 6 glaze for floor tiles. Temperatures are in °C.
    ramp to 540 at 150/h
    ramp to 600 at 60/h      # slowly through the quartz inversion
    ramp to 1220 at 100/h
    soak 20m
    ramp to 1000 at 150/h    # the final cooling begins here
    soak 30m
    ramp to 80 at 100/h

    # The potter's limits
    heat at most 150/h
    heat at most 60/h from 540 to 600
    tolerance 5 degrees
    continue within 15 degrees and 10m
    reheat at 80/h
    give up past 300 degrees or 3h

## Running it
These commands build the program, and fire that schedule at 1,200 times real speed. They kill the
firing on its way up, leave the kiln for 20 of its minutes, and resume it. After the build, that
takes a minute and a half. To run it again, first remove tmp/demo.

    stet release -o out/kiln
    out/kiln check examples/glaze.txt
    timeout -s KILL 25 out/kiln fire examples/glaze.txt tmp/demo --speed 1200
    sleep 1
    out/kiln resume tmp/demo
    out/kiln account tmp/demo

The account then has an entry like this one, though the figures vary a little from run to run. It
ends with the *revised schedule*, which is the rest of the firing.

      8:40   890.1 °C  OUTAGE: no readings for 20m17s.
                       It was at 958.2 °C, in stage 3.
                       Reheating gently: it lost 68.1 degrees.
                         stage 3: heat from 890.1 to 958.2 °C at 80/h
                         stage 3: heat from 958.2 to 1220 °C at 100/h
                         stage 4: soak at 1220 °C for 20m
                         stage 5: cool from 1220 to 1000 °C at 150/h
                         stage 6: soak at 1000 °C for 30m
                         stage 7: cool from 1000 to 80 °C at 100/h
                         about 14h59m in all

- `check` shows a schedule's steps, or says what's wrong with it.
- `fire` starts a firing, and keeps it in a folder. That holds firing.json (the progress), kiln.json
  (the simulated kiln) and account.txt. `--speed` speeds up the whole firing, outages included.
- `resume` picks the firing up after an outage. It's safe to run at every boot.
- `account` shows the account so far.

The *runner* is the `fire` or `resume` that's driving the kiln. Every 30 s it takes a *reading* of
the kiln's temperature, saves the progress, and then orders the next temperature, which is its
*target*. It prints the account's entries as they happen. Ctrl-C, SIGTERM and SIGHUP switch the
elements off, and leave the firing to be resumed. So a closed terminal stops a firing, unless it
runs under `nohup`.

The runner exits with 0 if the tiles were fired, and with 3 if the firing was given up or underfired
or a soak in its final cooling was cut short. Every command exits with 2 for a bad schedule or
command line, and with 1 for any other failure.

## Writing a schedule
Temperatures are whole °C, and `#` begins a comment. The last ramp has to cool the kiln. Every limit
has to be given, but slower bands, forgiving and the cone are optional. The file may have up to
2,000,000 bytes.

| Line | Meaning |
|-|-|
| `ramp to 600 at 150/h` | A stage that heats or cools steadily, to between 30 and 1320 °C |
| `soak 1h30m` | A stage that holds the temperature |
| `heat at most 150/h` | The fastest heating, at any temperature |
| `heat at most 60/h from 540 to 600` | A slower band. There may be several, and the slowest applies |
| `tolerance 5 degrees` | How near the kiln has to be for a ramp to end, or for soak time to count |
| `continue within 15 degrees and 10m` | After an outage this slight, go on at the schedule's own rate |
| `reheat at 80/h` | After a worse one, win back the lost heat no faster than this |
| `give up past 300 degrees or 3h` | With more heat lost, or more time away in all, skip to the final cooling |
| `forgive outages below 200 for 12h` | Go on after outages that begin below this temperature, from 30 to 600 °C, for up to this time in all |
| `fire to cone 6 and accept 90%` | End the heating by heat work, and settle for this share of it, from 50% to 100% |

## The decision after an outage
Every restart is an *outage*, and so is a gap of over two minutes between readings. The *time away*
is the total of a firing's outages, apart from any that are forgiven. The *heat lost* is how far the
kiln has fallen below the heat that its stage had reached and still needs. The runner follows the
first of these rules that applies.

1. If the schedule forgives the outage, the firing goes on.
2. If the final cooling had begun, the kiln cools on from where it is, and is never reheated. A soak
   that it has fallen below by more than the tolerance is cut short. So is the soak that the outage
   came in, if the time away is now past the limit for giving up.
3. If the heat lost or the time away is past `give up past`, or the outage's length can't be known,
   the firing is given up. It takes the final cooling's ramps from where the kiln is, without its
   soaks.
4. If no heat was lost, or both that and this outage's length are within `continue within`, the
   firing continues.
5. Otherwise the kiln is reheated gently, no faster than `reheat at`, until the heat is back.

A firing that goes on heating climbs back first, and then gets the rest of its soak. So before the
final cooling, the time between two readings is soak time only if both are within the tolerance, and
the kiln was being asked for the soak's own temperature between them.

## Forgiving outages
A long power cut while the tiles are drying harms nothing. With the `forgive` line, an outage is
forgiven if the last reading before it was below that temperature, its length is known, and all the
forgiven outages, with this one, fit in that time. Any other is decided by the limits.

- The firing goes on, however much heat was lost. The kiln climbs back at the stage's own rate, or
  gently if a reheat was under way, and a soak is then held for the time that it's still owed.
- The heat that it lost is never charged to a later outage. From then on in that stage, heat lost is
  measured from the hottest reading since, including the one that ended the outage, or from the
  stage's own temperature if that's lower.
- In the final cooling the kiln never climbs back, so a soak that it has fallen below is cut short.
  The verdict there begins `Cooling on from here`, and not `Continuing`.
- Its time doesn't count as time away for `give up past`. The summary still has it, as in
  `2 outages, with 4h20m away, of which 4h is forgiven.`

## Firing to a cone
A glaze matures by heat work, which is temperature and time together. 26 minutes at the cone's
temperature is 100%, and the pace doubles every 18 degrees. The cones, with their °C, are 06: 998,
05: 1031, 04: 1063, 03: 1086, 02: 1102, 01: 1119, 1: 1137, 2: 1142, 3: 1152, 4: 1162, 5: 1186,
6: 1222, 7: 1239, 8: 1249, 9: 1260 and 10: 1285.

Until the final cooling begins, each reading earns the time since the last one, up to 30 s, at the
cooler of the two. An outage earns nothing, so the tiles then get more heat work than is counted.
The same goes for late readings, and for the start of the final cooling. Shares are rounded down.

- At 100% the cone is down. The rest of the heating and its soaks are skipped, and the final cooling
  begins from where the kiln is, with its own soaks.
- If an outage would mean a reheat or giving up, and the count has reached the accepted share, the
  final cooling begins in the same way.
- If the heating runs out below that share, the kiln cools as written, and the tiles are underfired.

`check` and each schedule in the account that still has heating end with a forecast, such as
`cone 6 is due in stage 4, after about 10h53m` or `cone 6 only gets to 93%`. A schedule is refused
if its forecast from 20 °C is below the accepted share, or if a ramp falls before the final cooling.

## What to watch for
### Times and forecasts
- A schedule's time and forecast assume that the kiln keeps up. A ramp that's faster than the kiln
  takes longer, and if it heats, its forecast can be far too low.
- The count of heat work can be about a point under the forecast, so `accept 100%` can end
  underfired with no outage.
- After a reboot, only the date can tell the time away. A date that puts the last reading after the
  boot is known to be wrong. One that's behind by less than the machine was off can't be told from a
  right one, and makes the time away that much too short.
- The summary counts an unknown time away as the least that it can be.

### The saved firing and the kiln
- An older firing.json that's put back is believed, and can reheat a kiln that was cooling.
- A kill between a save and its order leaves the last order standing until it lapses, 2 minutes
  after the reading that it answered. The kiln then switches itself off. If that kill comes just as
  the cone is down, a kiln that was behind its ramp can still gain a few degrees.
- The simulated kiln rounds to 0.001 degrees, so restarts 0.1 s apart can keep a cool kiln from
  cooling further.

### The account and the output
- account.txt is the program's own, and any notes that you add to it are lost.
- If account.txt can't be written, as with a link or a folder in its place, the firing goes on, and
  its exit code is the same. Each run says so once on standard error, and tries again at each event
  and as it stops.
- The firing never depends on its printing. A reader who pauses gets every entry on coming back, and
  the runner waits for that once the firing is over. If the output is closed or full, the runner
  prints no more, and says so once on standard error. Only `check` and `account` fail for that.
- If both account.txt and the output fail, the notice "The rest is in account.txt" still appears,
  but it's `kiln account` that has the account.
- Linux itself can freeze a runner that prints, which is an outage. That happens to a background job
  on a terminal with `stty tostop`, or when the output is a file on a disk that has hung.

## What's proved
`stet prove` proves these rules for every input. Most are about how a firing answers one reading.
Three steps around that are only tested: that each reading is answered just once, that each saved
target is sent to the kiln, and that the program exits with the code that was chosen.

- **Soak time.** An outage earns none. A soak only gains the time between two readings that are both
  within the tolerance, and at most 30 s of it. Before the final cooling, the target between them
  has to be the soak's own temperature.
- **What counts as an outage.** Every restart does, and so does a gap between readings that's over
  two minutes or of unknown length. A gap is measured from the last saved reading, by the uptime
  within one boot and by the date across a reboot. Reading those clocks is only tested.
- **Heating.** A revised schedule starts no higher than the kiln, has no jumps, and keeps to every
  heating limit. Each reading raises the target by at most 30 s of heating, at a rate that the
  limits and the stage allow. That's measured from the last target, or from the kiln if it's cooler.
  After an outage, or as the cone comes down, the target starts afresh, no higher than the kiln.
  That readings come no sooner than they should, and that the kiln heats as fast as it may, are only
  tested.
- **The final cooling.** It begins at the first fall that no rise follows, and a firing never leaves
  it. During it the target never rises and is never above the latest reading, and a revised schedule
  has no heating. Each reading on a ramp, even the first after an outage, lowers the target at that
  ramp's rate, for up to 30 s, and by at least 0.001 degrees, unless the kiln is too hot to keep up.
- **Whole soaks.** No soak before the final cooling ends early, unless the firing is given up or its
  cone ends the heating. A revised schedule has all the time that those soaks are still owed. A
  firing only counts as fired if every soak earned its whole time. With a cone, the accepted share
  takes the place of the soaks before the final cooling.
- **No endless soaks.** An outage that isn't forgiven ends the soak that it came in if the time away
  is then past the limit, and the revised schedule starts after that soak. Otherwise an outage only
  ends a soak early if the firing is given up, the cone ends the heating, or the kiln or its target
  is below the soak's tolerance.
- **Whole ramps.** Unless giving up or the cone skips it, a ramp only ends with the kiln within the
  tolerance of its temperature, or below that in the final cooling.
- **Whole climbs.** Before the final cooling, a ramp or a soak with time left only ends once the
  target is its own temperature and the kiln is within the tolerance, unless giving up or the cone
  skips it. So the next stage never takes over a reheat.
- **After an outage that isn't forgiven,** before the final cooling:
  - The firing is given up exactly when the heat lost or the time away is past its limit, or the
    time is unknown. Heat lost is measured from the hottest reading since the stage began or an
    outage was forgiven, or from the stage's own temperature if that's lower. Finding that reading
    in a firing that an older version saved is only tested.
  - Otherwise a reheat begins exactly when heat was lost and the outage is past a limit for
    continuing. It's no faster than the reheating rate until that heat is back, and no later
    outage or reheat shortens that.
  - With the accepted share of a cone, the final cooling begins in place of either of those. After
    no other outage is the heating skipped.
- **No needless slowing.** An outage only keeps a reheat if the last reading was below the heat that
  it's winning back. The rate that's chosen for a climb is the stage's own, unless a reheat or a
  heating limit sets it. That the schedule and the target then go that fast is only tested.
- **Forgiving.** An outage is forgiven exactly when it meets the three conditions under "Forgiving
  outages". It then earns no soak time or heat work, doesn't count toward the limit on time away,
  begins no reheat, and neither gives the firing up nor skips any heating. A reheat that's under way
  is kept. The forgiven outages never add up to more than the line allows, and no restart wins any
  of that time back.
- **Heat work.** An outage earns none, and none that was saved is lost. Before the final cooling,
  a reading adds the work of up to 30 s at the cooler of it and the last one, and after that it adds
  none. How much work that is at each temperature is only tested.
- **The cone.** It's down at exactly the reading that brings the count to 100%. The final cooling
  then begins from the kiln's temperature, the firing isn't given up, and no later target is above
  the kiln. That the kiln then gets no hotter is only tested, and a kill just then can let it gain a
  few degrees. A firing that ends without being given up is underfired exactly when it's below the
  accepted share.
- **The schedule.** One that's accepted keeps to its own heating limits, and one that keeps to them
  is never refused as too fast. One with a cone has no fall before its final cooling. That the lines
  are read as the potter meant them is only tested, as are the forecast and refusals that go by it.
- **Saving.** The kiln is only given the target that has just been saved. The progress is synced to
  the disk, and whatever was saved is read back as it was and never refused. `fire` only saves if it
  found no firing. That the file is whole after a kill or a power cut is only tested.
- **Readings and files.** A reading is always worked out from the kiln's last order, and never made
  up. A runner only reaches a firing's files through an open folder, and never by the folder's name.
- **Printing.** The code that drives the kiln never prints its entries itself. A firing that has
  finished gets exit code 0 or 3 by how it went, whatever becomes of the output. That printing never
  holds up the firing, and gives a reader every entry once, is only tested.
- **Stopping.** Once a runner drives the kiln, it tries to switch the elements off before it ends or
  fails, even if the kiln can't be read. After a kill or a panic, that's left to the kiln. With its
  firing found, it only fails if it can't save the progress, read the clock, or read or order the
  kiln, and so never for account.txt. That it says so and tries again is only tested.

## What's checked at run time
A saved firing is refused as it's read if its stage, soak time, time away, forgiven time or giving
up doesn't agree with its own events, if it has less heat work than they show, if it forgave what
its schedule doesn't, or if it's still heating at 100%. So is one whose plan has a stage out of the
kiln's reach, a soak without its ramp, or no overall heating limit. There's no checksum, so a change
that still makes sense, such as another rate or soak length, isn't noticed.

## What's only tested
Besides the parts that are named above, these are tested and not proved:

- A ramp ends once it may, and a firing ends.
- The simulated kiln heats, cools and switches itself off as it should.
- The lock keeps a second runner out.
- Signals stop a firing, and each failure gets its exit code.
- The account and the schedules are worded correctly.

`stet test --scripts` runs all the tests. They fire generated schedules with outages and late
readings anywhere, and compare heat lost, heat work and forecasts with their own sums. They also run
the whole program on a simulated machine, with kills, power cuts, a failing disk and runners that
start together. Each rule has a file in src/tests/, such as soaks.tests or forgiving.tests, and the
tests of a single module are beside it.

The scripts in test/ try the built program. run.sh uses real signals, large.sh checks the largest
schedules, and moved.sh moves and removes a running firing's folder. output.py, which needs Python,
fires into real pipes, sockets and terminals that are closed, full or unread, and with links,
folders and pipes in account.txt's place. A real suspend or reboot isn't tried.

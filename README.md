# Resume a kiln firing

`kiln` runs a schedule of ramps and soaks on a simulated kiln, and saves its progress at every
reading. After a kill, a freeze or a power cut, it compares what it saved with the time away and the
present temperature. Then it continues, reheats gently, or gives up and cools, as the potter's limits
say, and writes an account of the firing. It runs on Linux.

## Running it
Build it with `stet release -o out/kiln`. This kills a firing during its top soak, leaves the kiln
for 20 of its minutes, and resumes it. It takes a minute and a half.

    out/kiln check examples/glaze.txt
    timeout -s KILL 33 out/kiln fire examples/glaze.txt tmp/demo --speed 1200
    sleep 1
    out/kiln resume tmp/demo
    out/kiln account tmp/demo

The account then has an entry much like this:

     11:20  1132.4 °C  OUTAGE: no readings for 20m11s.
                       It was at 1220 °C, in stage 4 with 18m23s of 20m soaked.
                       Reheating gently: it lost 87.6 degrees.
                         stage 4: heat from 1132.4 to 1220 °C at 80/h
                         stage 4: soak at 1220 °C for 1m36s
                         stage 5: cool from 1220 to 1000 °C at 150/h
                         ...

A firing's folder holds firing.json (the progress), kiln.json (the simulated kiln) and account.txt.
`--speed` speeds up the kiln for the whole firing, outages included. Ctrl-C, SIGTERM and SIGHUP
switch the elements off, and leave the firing to be resumed. `resume` is safe to run at every boot.

It exits with 0 if the tiles got every soak, 3 if the firing was given up or a soak was cut short,
2 for a bad schedule or command line, and 1 for any other failure.

## The schedule
[examples/glaze.txt](examples/glaze.txt) is a whole one. Temperatures are whole °C, and `#` begins a
comment. The last ramp has to cool the kiln, and every limit but the second has to be given.

| Line | Meaning |
|-|-|
| `ramp to 600 at 150/h` | A stage that heats or cools steadily, to between 30 and 1320 °C |
| `soak 1h30m` | A stage that holds the temperature |
| `heat at most 150/h` | The fastest heating, at any temperature |
| `heat at most 60/h from 540 to 600` | A slower band. There may be several, and the slowest applies |
| `tolerance 5 degrees` | How near the kiln has to be for a ramp to end, or for soak time to count |
| `continue within 15 degrees and 10m` | After an outage this slight, go on at the schedule's own rate |
| `reheat at 80/h` | After a worse one, win back the lost heat no faster than this |
| `give up past 300 degrees or 3h` | With more heat lost, or more time away in all, skip to the final cooling |

## What's proved
- **Soak time.** Resuming adds none. Otherwise a soak gains exactly the time between two readings,
  and only if they're at most two minutes apart and both within the tolerance. A restarted runner
  always resumes first. Measuring the time between readings is only tested.
- **Heating.** A revised schedule starts no higher than the kiln, has no jumps, and keeps to every
  heating limit at every temperature on its way. At each reading, the target is no further above
  the last target, or above the kiln, than those limits allow in the time since the last reading.
- **The final cooling.** No reading or outage takes a firing out of it. During it the target never
  rises and is never above the latest reading, and a revised schedule has no heating.
- **Whole soaks.** No soak before the final cooling ends early, unless the firing is given up.
- **Giving up.** Before the final cooling, the decision is to give up exactly when the heat lost or
  the total time away is past the potter's limit, or the time is unknown. Working out those amounts,
  acting on the decision, and choosing between continuing and reheating are only tested.
- **Saving.** The kiln is only given the target that has just been saved. That it's still there
  after a power cut, and is read back, is only tested.

## What's only tested
Reading the schedule, the clocks, the simulated kiln and its switching off, the lock that keeps a
second runner out, signals, the wording of the account, and that a firing ends. The tests run
generated schedules with outages anywhere, and run the whole program on a simulated machine with
kills, power cuts and a failing disk. test/run.sh uses real signals. Saved files are checked as
they're read, and one that doesn't make sense is refused.

# Notes

## Open questions
None.

## Rules that must always hold
1. Time without readings earns no soak time and no heat work, even if it's forgiven. No reading
   earns more than 30 s of soak time.
2. A revised schedule never asks for faster heating than the potter allows at that temperature.
3. A firing that has begun its final cooling is never reheated.
4. Before the final cooling, no soak is cut short unless the firing is given up, its cone is down,
   or an outage finds it with the accepted share of its heat work.
5. A kill or a power cut never loses the firing, or any heat work that was saved: the kiln is told
   nothing that hasn't been saved.
6. A kiln that nobody is reading switches itself off.
7. Two runners never drive one kiln.
8. What becomes of the runner's output, or of account.txt, never changes the firing or its exit
   code.
9. Restarts can't hold a soak for ever.
10. Once the cone is down, the kiln's temperature is never raised. Rule 5 comes first, so a kill
    between that save and its order leaves the last order standing until it lapses.
11. No more time is forgiven than the schedule allows, however often the runner is restarted.
12. A gentle reheat stays gentle until its heat is back, even with little of a soak left.
13. Heat lost in a forgiven outage never gives a firing up.

## Other rules
### Schedules
- A schedule that breaks its own heating limits is refused, and not slowed down.
- A schedule that's too large is refused without reading the rest of it.
- The schedule and limits are saved at the start, so editing the file doesn't change a firing.

### Readings and outages
- Late readings make a ramp or a soak take longer, but aren't time away unless they're an outage. At
  a high `--speed` every reading is a little late, by about 3% at 1200, and a slow disk can cause an
  outage.
- An outage exactly at a limit is within it.
- A climb back, even after a forgiven outage, is never faster than the stage's own ramp, and a soak
  goes by the ramp before it. In a dip, it only climbs to the stage's own temperature.
- An outage is forgiven whole or not at all. One that's too long uses none of the time for
  forgiving, so a shorter one after it can still be forgiven.
- An outage can be forgiven after giving up, which it doesn't undo.
- In the final cooling, following a cooler kiln down counts toward the 0.001 degrees by which a
  reading has to lower the target.
- A soak in the final cooling is held at the kiln's own temperature if that's within the tolerance.
  It's cut short if the kiln is any colder, even when the cone or an outage has only just ended the
  heating. When it's cut short for the time away, an unknown time counts as the least that can have
  passed, and a later soak is still held until an outage that isn't forgiven comes in that one too.

### Cones
- A cone is named just as the list has it, so 06 isn't 6, and 006 is refused.
- The reading that ends the heating still earns heat work. If it brings the cone down, the account
  says that, and not that the stage ended. A count can end above 100%.
- A count exactly at the accepted share is enough, but doesn't end the heating by itself.
- A firing that's underfired is reported as that, even if a soak in its cooling was cut short too.
- The opening forecast starts from the kiln's own temperature, though a refusal goes by 20 °C.

### The folder
- A folder holds one firing, and `fire` never replaces it. Its kiln starts at 20 °C, unless an
  earlier firing left a kiln.json there. After that, a missing kiln.json is a failure.
- A runner keeps to the folder that it opened. If that's moved, it goes on there, and if it's
  removed, it stops. The folder may be a link, but the files in it may not.
- A saved firing that's refused as damaged is left as it is, and the kiln is given no order.
- A gentle climb that an older version began stays gentle, as its entry promised, even if today's
  rules wouldn't have slowed it.
- A firing is saved as version 2 of firing.json, which a program that wrote version 1 can't open.

### Stopping
- If the runner can't read or order the kiln, or save the progress, it stops. If it then can't
  switch the elements off either, the kiln's last order lapses.
- account.txt is rewritten at each event and at a clean stop. A signal that comes while a reading
  is being taken or saved may skip that, and the closing summary. `kiln account` is always up to
  date.
- A runner that's waiting for its reader, with the firing over, has let go of the folder.
- After a signal or a failure, a stalled reader is waited for just 2 s, and then misses the rest.
  The message about a failure waits for standard error, with the elements off.
- If standard error is stalled too, the notice that printing has failed waits for it until 2 s after
  the firing ends, and is then dropped. The one about account.txt waits until 2 s after the
  printing has ended as well.

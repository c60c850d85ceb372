# Notes

## Open questions
None.

## Rules that must always hold
1. Time without readings is never credited as soak time. No reading earns more than 30 s of it.
2. A revised schedule never asks for faster heating than the potter allows at that temperature.
3. A firing that has begun its final cooling is never reheated.
4. Before the final cooling, no soak is cut short unless the firing is given up, its cone is down,
   or an outage finds it with the accepted share of its heat work.
5. A kill or a power cut never loses the firing: the kiln is told nothing that hasn't been saved.
6. A kiln that nobody is reading switches itself off.
7. Two runners never drive one kiln.
8. What becomes of the runner's output never changes the firing.
9. Restarts can't hold a soak for ever.
10. Once the cone is down, the kiln's temperature is never raised. Rule 5 comes first, so a kill
    between that save and its order leaves the last order standing until it lapses.
11. Time without readings earns no heat work, and a kill loses none that was saved.
12. A forgiven outage earns no soak time and no heat work.
13. No more time is forgiven than the schedule allows, however often the runner is restarted.
14. A gentle reheat stays gentle until its heat is back, even with little of a soak left.
15. Heat lost in a forgiven outage never gives a firing up.
16. What becomes of account.txt never changes the firing or its exit code.

## Other rules
- The kiln is read every 30 s of its time, and its target moves in one step at each reading. A
  step is never more than 30 s of its ramp, so late readings make a ramp take longer, as they do a
  soak. At a high `--speed` every reading is a little late, by about 3% at 1200.
- On a ramp of the final cooling, a reading lowers the target by at least 0.001 degrees, however
  soon it comes, unless the kiln is too hot. Following a cooler kiln down counts toward that.
- Readings over 2 minutes apart are an outage, even if the runner never died. So is every restart.
  At a high `--speed`, a slow disk can cause one. A shorter gap isn't counted as time away.
- The kiln holds its last target for 2 minutes from that reading, and then switches itself off.
- The final cooling begins at the first falling ramp that no rising ramp follows. So a soak on the
  way down, as for a crystalline glaze, is part of it, and an outage can cut that soak short.
- The limit on time away is for all of a firing's outages together, apart from the forgiven ones.
- Before the final cooling, a firing is given up if the time away can't be known, as when the date
  has plainly gone back after a reboot, unless it has the accepted share of its cone.
- Heat lost is measured from the hottest reading since the stage began or an outage was forgiven, or
  from the stage's own temperature if that's lower. If none was lost, there's no reheat.
- An outage exactly at a limit is within it. Where the limits overlap, giving up wins.
- A reheat is never faster than the stage's own ramp. A soak goes by the ramp before it.
- A firing that's given up takes the final cooling's ramps from where the kiln is, without its soaks.
- An outage in the final cooling never gives up, and its ramp takes a step at once. A soak there is
  held at the kiln's own temperature if that's within the tolerance, and is otherwise cut short.
- It's also cut short by an outage during it that isn't forgiven, and leaves the time away past the
  limit for giving up. An unknown time counts as the least that can have passed. A later soak is
  still held, until such an outage comes during that one too.
- An outage is forgiven whole or not at all. One that's too long uses none of the time for
  forgiving, so a shorter one after it can still be forgiven.
- An outage in the final cooling is forgiven like any other, even after giving up, which it doesn't
  undo.
- The climb back after a forgiven outage keeps to the heating limits. In a dip, it only climbs to
  the stage's own temperature.
- At an outage, a reheat is under way only if the last reading was below the heat that it's winning
  back. One that had got there doesn't slow the climb.
- A gentle climb that an older version began stays gentle, as its entry promised, even if today's
  rules wouldn't have slowed it.
- A forgiven outage never ends the heating, even with the accepted share of a cone.
- A cone is named just as the list has it, so 06 isn't 6, and 006 is refused.
- The reading that ends the heating still earns heat work. If it brings the cone down, the account
  says that, and not that the stage ended. A count can end above 100%.
- A count exactly at the accepted share is enough. Reaching that share doesn't end the heating
  by itself, and nor does an outage that the firing can just continue after.
- If the cone comes down, or an outage ends the heating, with the kiln already too cold for a soak
  in the final cooling, that soak is cut short, and the firing exits with 3.
- A firing that's underfired is reported as that, even if a soak in its cooling was cut short too.
- The opening forecast starts from the kiln's own temperature, but the refusal always goes by 20 °C.
- A revised schedule that starts in the final cooling, as after giving up, has no forecast.
- A ramp waits for a kiln that can't keep up, so a firing may take longer than its schedule says.
- A schedule that breaks its own heating limits is refused, and not slowed down.
- A schedule of over 2,000,000 bytes is refused as too large, without reading the rest.
- The schedule and limits are saved at the start, so editing the file doesn't change a firing.
- Within one boot, setting the date changes nothing. After a reboot the date is trusted, unless it
  puts the last reading after the boot. So one that's only a little behind is trusted too.
- A folder holds one firing, and `fire` never replaces it. Its kiln starts at 20 °C, unless an
  earlier firing left a kiln.json there. After that, a missing kiln.json is a failure.
- A runner keeps to the folder that it opened. If that's moved, it goes on there, and if it's
  removed, it stops. The folder may be a link, but the files in it may not.
- If the runner can't read or order the kiln, or save the progress, it stops and switches the
  elements off. If that order can't be written either, the kiln's last one lapses.
- A runner that's waiting for its reader, with the firing over, has let go of the folder.
- After a signal or a failure, a stalled reader is waited for just 2 s, and then misses the rest.
  The message about a failure waits for standard error, with the elements off.
- If standard error is stalled too, the notice that printing has failed waits for it until 2 s after
  the firing ends, and is then dropped. The one about account.txt waits until 2 s after the
  printing has ended as well.
- firing.json has no checksum, so an edit that still makes sense is fired as it stands.
- An older version can't open a firing once this one has saved it.
- A saved firing that's refused as damaged is left as it is, and the kiln is given no order.
- account.txt is rewritten at each event and at a clean stop. A signal that comes while a reading
  is being taken or saved may skip that, and the closing summary. `kiln account` is always up to
  date.

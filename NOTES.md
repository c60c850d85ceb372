# Notes

## Open questions
- **Where does the final cooling begin?** SPEC.md doesn't say. Here it's the first falling ramp
  that no rising ramp follows. So a soak on the way down, as for a crystalline glaze, is part of it,
  and an outage can cut that soak short, since finishing it would mean reheating.
- **Is the limit on time away for one outage, or for all of them?** Giving up goes by their total,
  or a runner that kept crashing could hold the tiles at their peak for ever.
- **What if the time away can't be known?** After a reboot only the date can tell it. If the date
  has plainly gone back, as on a board with no clock battery, the runner gives up.

## Rules that must always hold
1. Time without readings is never credited as soak time.
2. A revised schedule never asks for faster heating than the potter allows at that temperature.
3. A firing that has begun its final cooling is never reheated.
4. Before the final cooling, no soak is cut short unless the firing is given up.
5. A kill or a power cut never loses the firing: the kiln is told nothing that hasn't been saved.
6. A kiln that nobody is reading switches itself off.
7. Two runners never drive one kiln.

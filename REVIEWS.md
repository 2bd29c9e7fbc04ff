# Reviews

## 2027-01-07: independent review

### What was tried
- About 5 million pairs on 31 globes, from subnormal radii to 1e300 m and from spheres to discs. They favored poles, round numbers, the date line and the edge of the region where ways tie. Each was measured both ways, followed, filled in and split. Every pair converged.
- 2.4 million ways that were built from known answers, on some 5,700 random globes, many at a solver's limit. Distances and destinations were within 0.47 mm, and no good leg was refused. That includes pairs within 0.05 degrees, which have no check at run time.
- Trips of up to 4,500 laps, against elliptic integrals to 45 digits. On the Earth they were within 0.06 mm.
- Zeros of either sign in neighboring blocks, one place under two names, and the README's example in a new project.
- `max_last_step` widened 1,000-fold. No test notices, and none of 480,000 destinations changed, so that check is a backstop that those trips never reach.

### Bugs, both fixed
1. **A trip that ended right on a pole could be turned around.** On the Earth, `Trip(Point(0.0, 30.0), 180.0, 10_001_965.729311792)` ends at (-90, 30), heading 180. Its bearing was given as 0, which points back the way that it came. That distance is the one that `measure` gives to the pole.
2. **Next to a pole, an arrival's bearing was a little off.** `Trip(Point(-73.0, 0.0), 7e-7, 18_105_687.0)` ends 3 cm from the north pole. Its heading differed from a walk's by 1.3e-8 radians, which is 8 cm by the equator.

### Claims that permit more than README.md said
Both of these faults pass `stet prove`, so README.md now says that those parts are only tested.
- A quick lane reads another lane's end point. The claim only follows an answer back to its lane.
- The split refuses every route that has a point on the date line.

### For the owner to decide
The owner has since settled all four, and NOTES.md has the rules.
1. **Should `max_points` have a default limit?** Without one, a spacing of 1e-6 on a leg of 10,000 km stops the caller's program with "ran out of memory". A default would make that a `Problem`, but would also refuse some large routes that fit.
2. **Should a leg straight over a pole be cut?** From (60, 90) to (60, -90) is one piece, as NOTES.md says. Unless points are added first, a flat map draws it along the 60th parallel, which is far from the real way. The alternative is to add points at the pole.
3. **Should a place that can't be given to a millimeter be refused?** These all come from a float's rounding, and are returned with no warning. NOTES.md now lists them.
   - After 4,500 laps, a destination is off by up to 5 mm on the Sun, and 41 mm on a globe with a radius of 10 million km.
   - On a globe as wide as the Earth with a polar radius of 6.4 m, added points are unevenly spaced by 3 mm. With one of 6.4 mm, it's 2.5 m, and it grows from there.
   - With a radius of 9 million km, a cut next to a pole was 1.09 mm off its leg.
4. **Should radii under 1e-308 m be refused?** They're accepted, but at 1e-320 m the split often fails with `leg_not_converged`. That's a refusal and not a wrong cut, and no real globe is that small.

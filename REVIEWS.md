# Reviews

## 2027-01-07: independent review

### What was tried
- About 5 million pairs on 31 globes, from subnormal radii to 1e300 m and from spheres to discs. They favored poles, round numbers, the date line and the edge of the region where ways tie. Each was measured both ways, followed, filled in and split. Every pair converged.
- 2.4 million ways that were built from known answers, on some 5,700 random globes, many at a solver's limit. Distances and destinations were within 0.47 mm, and no good leg was refused. That includes pairs within 0.05 degrees, which have no check at run time.
- Trips of up to 4,500 laps, against elliptic integrals to 45 digits. On the Earth they were within 0.06 mm.
- Zeros of either sign in neighboring blocks, one place under two names, and the README's example in a new project.
- `max_last_step` widened 1,000-fold. No test notices, and none of 480,000 destinations changed, so that check is a backstop that those trips never reach.

### Bugs, both fixed
1. **A trip that ended right on a pole could be turned around.** On the Earth, `Trip(Point(0.0, 30.0), 180.0, 10_001_965.729311792)` ends at (-90, 30), heading 180. Its bearing was given as 0, which points back the way that it came. That distance is the one that `measure` gives to the pole.
2. **Next to a pole, an arrival's bearing was a little off.** `Trip(Point(-73.0, 0.0), 7e-7, 18_105_687.0)` ends 3 cm from the north pole. Its heading differed from a walk's by 1.3e-8 radians, which is 8 cm by the equator.

### Claims that permit more than README.md said
Both of these faults pass `stet prove`, so README.md now says that those parts are only tested.
- A quick lane reads another lane's end point. The claim only follows an answer back to its lane.
- The split refuses every route that has a point on the date line.

### For the owner to decide
The owner has since settled all four, and NOTES.md has the rules.
1. **Should `max_points` have a default limit?** Without one, a spacing of 1e-6 on a leg of 10,000 km stops the caller's program with "ran out of memory". A default would make that a `Problem`, but would also refuse some large routes that fit.
2. **Should a leg straight over a pole be cut?** From (60, 90) to (60, -90) is one piece, as NOTES.md says. Unless points are added first, a flat map draws it along the 60th parallel, which is far from the real way. The alternative is to add points at the pole.
3. **Should a place that can't be given to a millimeter be refused?** These all come from a float's rounding, and are returned with no warning. NOTES.md now lists them.
   - After 4,500 laps, a destination is off by up to 5 mm on the Sun, and 41 mm on a globe with a radius of 10 million km.
   - On a globe as wide as the Earth with a polar radius of 6.4 m, added points are unevenly spaced by 3 mm. With one of 6.4 mm, it's 2.5 m, and it grows from there.
   - With a radius of 9 million km, a cut next to a pole was 1.09 mm off its leg.
4. **Should radii under 1e-308 m be refused?** They're accepted, but at 1e-320 m the split often fails with `leg_not_converged`. That's a refusal and not a wrong cut, and no real globe is that small.

## 2027-01-07: independent review of regions and their spacing

### What was tried
All of it went through a built caller. Points are (latitude, longitude), on WGS 84 unless it says otherwise.
- 60,000 splits of random regions on a sphere, with and without a spacing. Their corners were on a grid, often on the date line or a pole, and most holes touched the outer ring at one point. The pieces added up, filled the right ground and had no slivers.
- 20,000 splits of bands that hold both poles or lie beside them, with up to seven holes, on three globes. All were right. Splitting their pieces again found bug 2.
- 200,000 triangles with a leg between nearly opposite points. None was refused, and their pieces added up.
- 6,000 ways and destinations against a walk over the surface (within 0.33 mm), and 150 areas against a sum over dense points (within a strip of 0.04 mm).
- Antarctica as it's published, in 18 roundings and with longitudes from 0 to 360, holes that share a side with the outer ring, hemispheres, lunes, and both sides of `max_points`.
- The time for 1.3 million added points: 0.08 s on the Earth, and 6 s on Saturn.

### Bugs, both since fixed
1. **`split_region` can drop a hole that shares a side with the outer ring, with no warning.** That's a lake or a parcel on a region's border.
   - Input: the ring (0, 170), (0, -170), (-10, -170), (-10, 170), with the hole (0, 172), (0, 175), (-3, 174). The hole is inside, and no rings cross.
   - Right answer: the piece at longitude 170 leaves out the hole's ground, and the pieces add up to the 2,418,832 km² that `measure_regions` gives (rule 10).
   - What it did: two pieces with no hole or notch, which add up to 2,474,240 km². A map fills the hole's 55,408 km². Spacings of 300,000, 100,000 and 10,000 do the same. The hole is kept if the region is mirrored to the north, or moved 30 degrees west.
   - A spacing can change the outcome. The ring (-20, 177), (-20, 178), (-20, 179), (-20, -178), (-16, -178), (-16, 177) keeps the hole (-20, 178), (-20, 179), (-19, 178.5) with a spacing of 100,000, and loses it with 10,000 or none.
2. **A piece with a slit can gain most of the map when it's split again.** This is rare: in each case that was looked at, the slit ran along the side of a hole that reaches a pole.
   - Input: split the ring (70, -20), (60, -160), (-60, -160), (-70, -20), (-70, 20), (-60, 160), (60, 160), (70, 20), with the hole (90, 0), (85, -20), (85, -150), (85, 150). That rightly gives one piece of 69,920,613 km². Now split that piece.
   - Right answer: the same ground and area (rule 10). The piece's ring doubles back on itself at longitude -20, but doesn't cross.
   - What it did: two pieces that add up to 70,430,293 km². Both fill (0, 0), which is far outside the region. With the first ring reversed, both splits are right.

### For the owner to decide
The owner has since settled both, and README.md has the rules.
1. **Should a ring that crosses itself only by rounding still split properly?** README.md allows any answer if rings cross, but a longitude that's a hair over 180 is easy to get from a conversion, and hard to see. Take Antarctica as (-84.71338, -180), (-70, -90), (-70, 0), (-70, 90), (-84.71338, 180.00000000000014), (-90, 180.00000000000014), (-90, -180), whose two sides overlap by less than 2 nanometers.
   - Without a spacing, its piece is closed straight across the map at latitude -84.71, so a map leaves the 1.1 million km² south of that empty. There's no warning, and the piece's measured area is still right, so checking the sum doesn't show it.
   - With a spacing of 100,000, it fails with `step_too_long`. With exactly 180, it's right either way.
2. **Does a region with many long legs and many holes have to be quick?** A comb of 400 teeth, each 10 degrees long, with 39,743 small holes, took 145 s to split across the date line. It took 0.4 s away from the line, and 5 s across it with a spacing of 10,000. The time grows as the teeth times the holes. Survey strips could look like that, but a coastline wouldn't.

## 2027-01-07: independent review of rings that touch, memory and other builds

### What was tried
All of it went through a new project that adds the package. Points are (latitude, longitude), on WGS 84 unless it says otherwise.
- 22,000 outlines traced from rasters, around a pole or on the date line, with cells from 6 m to a whole radius across. Many rings touched themselves at a corner. With and without a spacing, the pieces added up, and those that were checked cell by cell filled the right ground. The pieces of 6,000 of them were split again, and kept their areas.
- 30,000 splits of regions whose holes share sides with each other or with the outer ring. Every lost hole was bug 2 below, or the last review's bug 1.
- On globes with radii from 1 m to a million km: 38,000 splits with holes just inside a long leg, and 76,000 with a spacing that only just divides a leg. No hole was lost, and none was refused. 40,000 legs at or a hair from the poles and the date line were filled in and split, and kept their length to within 2 mm, or on a huge globe 0.5 mm a step.
- 80,000 calls with `max_search_steps` from 0 to 30. Each gave the default's points or a refusal.
- Range rings through a pole, and polar rings whose longitudes were added up step by step, so that they close a hair off.
- 6,000 mixed calls in five builds: plain, development, without AVX-512, JavaScript and Wasm. The answers were the same to the last bit. `stet prove deps` passes in the new project.
- 500,000 crossings of the date line in one ring (1 to 3 s, or 7 s on Saturn), 100,000 notches (0.5 s), and the peak memory of splits near `max_points`.

### Bugs, all since fixed
1. **A ring that touches itself on the date line can have the ground that it leaves out returned as a piece, with no warning.** Some formats and tools write a lake that touches the shore in this way, as a loop in the outer ring. It's rare: in the cases seen, the loop lay between a neighboring leg's shortest way and the map's straight line for that leg.
   - Input: split the ring (50, 120), (50, 180), (60, 180), (60.5, 170), (61.5, 170), (60, 180), (60, 120). It doesn't cross itself, since its northern leg passes longitude 170 at latitude 61.99.
   - Right answer: pieces that leave out the loop, and add up to the 3,820,833 km² that `measure_regions` gives (rule 10).
   - What it did: two pieces that add up to 3,882,814 km². One is the whole outline, and the other is the loop, so its 30,991 km² are added where they should be taken away. A map fills (61, 171), which is outside the region.
   - It's right if the ring is moved 30 degrees west, if the loop is given as a hole, or with a spacing of 2,000,000, 1,000,000 or 100,000. It's wrong with the ring reversed, too.
   - The legs needn't be long. The ring (59, 178), (59, 180), (60, 180), (60.002, 179.5), (60.004, 179.5), (60, 180), (60, 178) gains 6 km².
2. **`split_region` can drop a hole that shares a side with another hole, if that one crosses the date line.** That's two neighboring parcels or lakes. It's like the last review's bug 1, but neither hole touches the outer ring, so a fix has to be tried on both.
   - Input: the ring (0, 170), (0, -170), (10, -170), (10, 170), with the holes (5, 175), (5, 179), (5, -178), (8, 179) and (5, 175), (5, 179), (2, 177). Both are inside, and no rings cross.
   - Right answer: the pieces leave out both holes, and add up to the 2,271,719 km² that `measure_regions` gives (rule 10).
   - What it did: two pieces that add up to 2,345,396 km², with no warning. The second hole is gone, so a map fills its 73,677 km². A spacing of 10,000 does the same. The hole is kept with a spacing of 100,000, or if the region is moved 30 degrees west.
3. **A split can take 1.6 GB before it refuses with `too_many_points`.** README.md says of `add_points` and `split_region`, as a thing that's tested, that "either call takes little memory before it refuses".
   - Input: the box around Fiji, (-20, 177), (-20, -178), (-16, -178), (-16, 177), with the hole (-19, 179), (-19, -179), (-18, -179), (-18, 179), a spacing of 0.04 and the default `max_points`.
   - Right answer: `too_many_points`, in little memory. Its legs alone would add over 60 million points. Without the hole, a spacing of 0.0388 is refused in under 1 MB.
   - What it did: it gave that failure, but only after the program's memory had peaked at 1.6 GB. That's about as much as the largest split that's allowed, so it only hurts a caller who counts on a refusal being cheap.

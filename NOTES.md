# Notes

## Rules that must always hold
1. A distance is within a millimeter of the plain version's, and it's the length of the shortest way, even between nearly opposite points.
2. A pair that never converges is reported as such, and gets no distance. A region with such a leg gets no area or perimeter.
3. Each pair gets its own answer, in its own place in the list, whatever other pairs are in the batch.
4. If I set out on the bearing that I was given, and go the distance that I was given, I arrive at the other point.
5. Adding points to a route keeps every original point, unchanged and in order.
6. A split route keeps its points in order, its pieces join up, and no part of it jumps across the map.
7. A coordinate or a radius that makes no sense is refused, and never turns into a number.
8. No call panics or loops forever.
9. Unless I raise the limit myself, adding points never gives me more than 50,000,000 of them. Whatever the spacing, I get a route, pieces or a refusal that I can catch.
10. Splitting a region, or splitting a piece again, neither loses nor gains ground. If no rings cross and the holes are inside, the pieces cover its ground once and no other, and their areas add up to the region's, to within a strip of a millimeter along their perimeters. That holds where rings touch or share a side, with any spacing or none. Its limit is a leg that misses a pole by rounding, which is left as it's given, and can then give the wrong ground.
11. Every ring of every piece is closed, and never jumps across the map.
12. Whenever I give a spacing and get pieces, no step is more than a millimeter longer than it, except along the map's edge, top or bottom.

## Other rules
These are the ones that neither SPEC.md nor README.md gives.

### Pairs, trips and routes
- A fixed number of rounds counts as Vincenty's iteration, so it needn't loop until it settles. Added points on a long leg come from his series with no iteration.
- Radii under 1e-308 m are accepted, and a split may fail on them with `leg_not_converged`.
- From a place to itself, the distance and both bearings are 0.
- At a pole, a bearing is read as if the point were just short of the pole, on the longitude that it was given or returned with.
- Where two ways are equally short, as between opposite points or from (30, 0) to (-30, 179.8), the one that sets out toward the start's own pole is chosen. From the equator, it's the northern one. On a sphere, where every way between opposite points ties, it's the one over that pole.
- A trip may have any finite bearing, and a negative distance goes backward. One of more than 5,000 laps is `not_converged`, since rounding would spoil its answer. Laps are counted in swings north and south, which come faster near the equator of a very flat globe.
- A route's leg that runs straight over a pole, with its ends exactly 180 degrees of longitude apart, isn't cut. Any other leg to or from a pole is cut at the pole, if its longitudes are more than 180 degrees apart.
- A split may rewrite 180 as -180, or the reverse, only to match the edge of the map that the point's piece is on.
- An empty route has no points added, and splits into no pieces.
- Finding a cut counts against `max_search_steps`, in a route or a region. Most take 2 to 4 steps, but a leg that's nearly a meridian or nearly half a lap needs the slower search.

### Rings
- A ring's two sides are too nearly equal to tell if a strip of 0.25 mm along the ring would even them out. On a globe with a radius under 250 km, the strip is a billionth of the radius.
- In a ring, a leg with two equally short ways takes the northern one, whichever way the ring runs, or else turning a piece's ring would change its area. Between exactly opposite points it follows the rule for a pair.
- A leg from pole to pole follows the meridian that's halfway between its corners' longitudes, as for a pair. So corners at a pole are only repeats if their longitudes are the same too.
- A region's leg converges if `measure` finds its way. Making a long leg's way precise, finding the piece that holds a hole, and placing a slit's points don't count against `max_search_steps`.
- An area or a perimeter that's too large for a float is infinity. For an area, that takes a radius over 1e153 m.

### Splitting a region
- A ring that's no wider than rounding, on average 1e-14 of the radius (0.00006 mm on the Earth), encloses nothing.
- A split needs every leg of every ring that has three corners or more, to tell which side is the smaller. It needs no hole's if the outer ring encloses nothing. Its failure names a leg by the index of its first corner, with or without a spacing.
- A piece leaves out repeated corners, and any on the date line or at a pole that only lie along the map's edge. Parts that only meet at a point on that edge are separate pieces. They may be one piece if a ring doubles back on itself there, or if their legs cross or come within a millimeter of each other without meeting exactly.
- A loop that a ring leaves out stays part of its piece's outline, and doesn't become a hole.
- A corner that's just over 1e-12 degrees across the date line gets a tiny piece. That limit is in longitude, whatever the latitude.
- A ring that's inside out on the map is joined to its piece's outline by a slit, since as a hole it could leave the piece measuring 0. That's a ring around both poles and the whole date line, or one that crosses another at a pole by rounding. The slit's points appear twice, the same there and back, and with a spacing it may begin at an added point.
- Whether a piece's ring runs counterclockwise goes by the map's straight lines between all its points, added ones too. Which piece holds a hole goes by the shortest ways.
- With a spacing, a leg's points are a route's, except where those would change the area. A tied leg keeps its northern way. A leg of over 2 equatorial radii has its way made more precise, which on the Earth moves its points by up to 4 mm, unless its ends are within a degree of opposite.
- An added point that's within 0.1 mm of a cut or a pole may be left out. One that rounding puts on or across the map's edge is moved just inside it.
- `max_points` counts the pieces' closing repeats too. A split is also refused if its legs alone would add more than that, where a leg over a pole counts in full even if part of it runs along the map's edge. That refusal comes before any failure to place a point or a cut.

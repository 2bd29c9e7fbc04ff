# Notes

## Open questions
1. **Should a split take a leg that misses a pole by rounding to go over it,** as it does a corner by the date line? That would mend the rare wrong ground that README.md describes at a pole. But it would change the pieces of every such leg, so the leg is left as it's given.

## Rules that must always hold
1. A distance is within a millimeter of the plain version's, and it's the length of the shortest way, even between nearly opposite points.
2. A pair that never converges is reported as such, and gets no distance.
3. Each pair gets its own answer, in its own place in the list, whatever other pairs are in the batch.
4. If I set out on the bearing that I was given, and go the distance that I was given, I arrive at the other point.
5. Adding points to a route keeps every original point, unchanged and in order.
6. A split route keeps its points in order, its pieces join up, and no part of it jumps across the map.
7. A coordinate or a radius that makes no sense is refused, and never turns into a number.
8. No call panics or loops forever.
9. Unless I raise the limit myself, adding points never gives me more than 50,000,000 of them. Whatever the spacing, I get a route, pieces or a refusal that I can catch.
10. Splitting a region neither loses nor gains ground. If no rings cross and the holes are inside, the pieces cover its ground once and no other, and their areas add up to the region's, to within a strip of a millimeter along their perimeters. That holds where rings touch or share a side, with any spacing or none.
11. Every ring of every piece is closed, and never jumps across the map.
12. A region with a leg that never converges gets no area or perimeter.
13. Whenever I give a spacing and get pieces, no step is more than a millimeter longer than it, except along the map's edge, top or bottom.
14. Splitting a piece again keeps its ground and its area.

## Other rules
- Lengths are in meters, and angles are in degrees.
- A globe may have any flattening. A way that Vincenty's series can't be trusted with gets the slower search.
- Radii under 1e-308 m are accepted, and a split may fail on them with `leg_not_converged`.
- A fixed number of rounds counts as Vincenty's iteration, so it needn't loop until it settles. Added points on a long leg come from his series with no iteration.
- From a place to itself, the distance and both bearings are 0.
- At a pole, a bearing is read as if the point were just short of the pole, on the longitude that it was given or returned with.
- Where two ways are equally short, as between opposite points or from (30, 0) to (-30, 179.8), the one that sets out toward the start's own pole is chosen. From the equator, it's the northern one. On a sphere, where every way between opposite points ties, it's the one over that pole.
- A trip may have any finite bearing, and a negative distance goes backward.
- A trip of more than 5,000 laps is `not_converged`, since rounding would spoil its answer. Laps are counted in swings north and south, which come faster near the equator of a very flat globe.
- Except for rule 13, a place isn't refused where only a float's rounding exceeds the millimeter. That happens with a radius near or over 10 million km, after a trip of several billion km, or on a globe that's nearly a disc (where the equatorial radius squared, over the polar one, is more than about 1e12 m).
- The date line is the 180th meridian, without the political line's bends.
- Splitting may rewrite 180 as -180, or the reverse, to match the edge of the map that the point's piece is on. Adding points never does.
- A route's leg that runs straight over a pole, with its ends exactly 180 degrees of longitude apart, isn't cut. Any other leg to or from a pole is cut at the pole, if its longitudes are more than 180 degrees apart.
- Finding a cut counts against `max_search_steps`. Most take 2 to 4 steps, but a leg that's nearly a meridian or nearly half a lap needs a full search.
- An empty route has no points added, and splits into no pieces.
- A ring's two sides are too nearly equal to tell if a strip of 0.25 mm along the ring would even them out. On a globe with a radius under 250 km, the strip is a billionth of the radius.
- A ring that's no wider than rounding, on average 1e-14 of the radius (0.00006 mm on the Earth), encloses nothing when it's split.
- In a ring, a leg with two equally short ways takes the northern one, whichever way the ring runs, or else turning a piece's ring would change its area. Between exactly opposite points it follows the rule for a pair.
- A leg from pole to pole follows the meridian that's halfway between its corners' longitudes, as for a pair. So corners at a pole are only repeats if their longitudes are the same too.
- A region's leg converges if `measure` finds its way. Making a long leg's way precise, and finding the piece that holds a hole, don't count against `max_search_steps`.
- A split needs every leg of every ring that has three corners or more, to tell which side is the smaller. It needs no hole's if the outer ring encloses nothing. Its failure counts the outer ring as 0 and the holes from 1, and names a leg by the index of its first corner, with or without a spacing.
- A piece leaves out repeated corners, and any on the date line or at a pole that only lie along the map's edge. Parts that only meet at a point on that edge are separate pieces. They may be one piece if a ring doubles back on itself there, or if their legs cross or come within a millimeter of each other without meeting exactly.
- A loop that a ring leaves out stays part of its piece's outline, and doesn't become a hole.
- A region that holds both poles and the whole date line is joined to its piece's outline by a slit of no width, so the point at the slit appears twice. As a hole in the whole map, it would measure 0.
- A hole that runs along the date line, or touches a pole, without crossing the line stays a hole.
- A corner that's just over 1e-12 degrees across the date line gets a tiny piece. That limit is in longitude, whatever the latitude.
- A ring that's left inside out by crossing another at a pole, by rounding, is joined to its piece by a slit.
- A region isn't refused where only rounding exceeds the strip, as at a leg between nearly opposite points. Its pieces' areas may then not add up.
- With a spacing, each leg of each ring is divided from corner to corner as a route's is, but along the ring's own way, and then cut where it would be without one. What runs along the map's edge, top or bottom gets no points.
- A spacing that isn't above 0 is refused, even if the region encloses nothing. An infinite one is the same as none, and `max_points` doesn't apply to it.
- An added point that's within 0.1 mm of a cut or a pole may be left out. One that rounding puts on or across the map's edge is moved just inside it.
- A slit is divided too, with the same points there and back, and may begin at an added point. Placing its points doesn't count against `max_search_steps`.
- A split's `max_points` counts all the points of all the pieces, with their closing repeats. It's also refused if its legs alone would add more than that, where a leg over a pole counts in full even if part of it runs along the map's edge. That refusal comes before any failure to place a point or a cut.
- Whether a piece's ring runs counterclockwise goes by the map's straight lines between all its points, added ones too. Which piece holds a hole goes by the shortest ways.
- An area or a perimeter that's too large for a float is infinity. For an area, that takes a radius over 1e153 m.

# Notes

## Open questions
- **How flat may a globe be?** SPEC.md gives no limit, but Vincenty's series are only good to a millimeter on a globe that's about as round as the Earth. Any flattening is accepted, and a way that the series can't be trusted with gets the slower search.
- **What's the unit?** SPEC.md speaks of a millimeter, so radii and distances are in meters. Angles are in degrees.
- **May splitting rewrite a point that's exactly on the date line?** It does: 180 becomes -180, or the reverse, to match the edge of the map that its piece is on. It's the same place, and otherwise a route that only touched the line would get a piece of one point. Adding points never does this.
- **Does Vincenty's iteration have to loop until it settles?** SPEC.md only names the method. Most pairs and trips get a fixed one to three rounds of it, from a guess that's good enough for those, and only the rest loop. Added points on a long leg come from his series with no iteration, since SPEC.md names no method for them.
- **Should a place that can't be given to a millimeter be refused?** It isn't now, except after 5,000 laps. The cases are under "Other rules", and none arises on the Earth. REVIEWS.md has the sizes, and three more questions for the owner.

## Rules that must always hold
1. A distance is within a millimeter of the plain version's, and it's the length of the shortest way, even between nearly opposite points.
2. A pair that never converges is reported as such, and gets no distance.
3. Each pair gets its own answer, in its own place in the list, whatever other pairs are in the batch.
4. If I set out on the bearing that I was given, and go the distance that I was given, I arrive at the other point.
5. Adding points to a route keeps every original point, unchanged and in order.
6. A split route keeps its points in order, its pieces join up, and no part of it jumps across the map.
7. A coordinate or a radius that makes no sense is refused, and never turns into a number.
8. No call panics or loops forever.
9. Unless I raise the limit myself, adding points never gives me more than 50,000,000 of them. Whatever the spacing, I get a route or a refusal that I can catch.

## Other rules
- From a place to itself, the distance and both bearings are 0.
- At a pole, a bearing is read as if the point were just short of the pole, on the longitude that it was given or returned with.
- Where two ways are equally short, as between opposite points or from (30, 0) to (-30, 179.8), the one that sets out toward the start's own pole is chosen. From the equator, it's the northern one. On a sphere, where every way between opposite points ties, it's the one over that pole.
- A trip may have any finite bearing, and a negative distance goes backward.
- A trip of more than 5,000 laps is `not_converged`, since rounding would spoil its answer. Laps are counted in swings north and south, which come faster near the equator of a very flat globe.
- The millimeter holds for radii up to 10 million km, though near that size a date line's cut can be just over it. On a larger globe, a float's rounding is too coarse.
- Rounding also moves a place by more than a millimeter, with no warning, after a trip of several billion km, or on a globe that's nearly a disc (where the equatorial radius squared, over the polar one, is more than about 1e12 m).
- The date line is the 180th meridian, without the political line's bends.
- A leg whose ends are exactly 180 degrees of longitude apart runs over a pole, and isn't cut. Any other leg to or from a pole is cut at the pole, if its longitudes are more than 180 degrees apart.
- Finding a cut counts against `max_search_steps`. Most take 2 to 4 steps, but a leg that's nearly a meridian or nearly half a lap needs a full search.
- An empty route has no points added, and splits into no pieces.

# Notes

## Open questions
- **How flat may a globe be?** SPEC.md gives no limit, but Vincenty's series are only good to a millimeter on a globe that's about as round as Mars. So any flattening is accepted, and a flatter globe gets the slower search for every pair.
- **What's the unit?** SPEC.md speaks of a millimeter, so radii and distances are in meters. Angles are in degrees.

## Rules that must always hold
1. A distance is within a millimeter of the plain version's, and it's the length of the shortest way, even between nearly opposite points.
2. A pair that never converges is reported as such, and gets no distance.
3. Each pair gets its own answer, in its own place in the list, whatever other pairs are in the batch.
4. If I set out on the bearing that I was given, and go the distance that I was given, I arrive at the other point.
5. Adding points to a route keeps every original point, unchanged and in order.
6. No part of a split route jumps across the map.
7. A coordinate or a radius that makes no sense is refused, and never turns into a number.

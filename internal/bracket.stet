// A search for where a function is zero, which keeps the answer between two bounds and so can't
// wander off, as an iteration can.

data Sample { x: F64, y: F64 }

// Returns an x at which f is within the tolerance of zero. It returns none if f has the same sign
// at both bounds, if f gives a NaN, or if it runs out of steps or of floats to try.
pub fn find_zero(
  low: F64,
  high: F64,
  tolerance: F64,
  max_steps: Size,
  f: pure fn(F64) -> F64,
) -> F64? {
  claim if result is some(x) { f(x).abs() <= tolerance }

  // The zero is always between `newest` and `other`.
  var newest = Sample { x: low, y: f(low) }
  if newest.y.abs() <= tolerance { return low }
  var other = Sample { x: high, y: f(high) }
  if other.y.abs() <= tolerance { return high }
  if not (newest.y < 0.0 < other.y or other.y < 0.0 < newest.y) { return none }

  var x = (low + high) / 2.0
  for _ in 0..max_steps {
    y = f(x)
    if y.abs() <= tolerance { return x }
    if y.is_nan() { return none }

    is_same_side = (y < 0.0) == (newest.y < 0.0)
    dropped = if is_same_side { newest } else { other }
    if not is_same_side { other = newest }
    newest = Sample { x, y }

    x = interpolate(newest, other, dropped) else (newest.x + other.x) / 2.0
    if x == newest.x or x == other.x { return none }
  }

  none
}

// Chandrupatla's rule (1997): fit x as a parabola in y through the last three samples, but trust it
// only if it doesn't turn between them. The answer is strictly between a and b.
fn interpolate(a: Sample, b: Sample, c: Sample) -> F64? {
  across = (a.x - b.x) / (c.x - b.x)
  up = (a.y - b.y) / (c.y - b.y)
  if not (up * up < across and (1.0 - up) * (1.0 - up) < 1.0 - across) { return none }

  weight_of_b = a.y / (b.y - a.y) * c.y / (b.y - c.y)
  weight_of_c = a.y / (c.y - a.y) * b.y / (c.y - b.y)
  x = a.x + weight_of_b * (b.x - a.x) + weight_of_c * (c.x - a.x)
  if min(a.x, b.x) < x < max(a.x, b.x) { x } else { none }
}

// What Vincenty's series approximate: the two integrals that turn an arc on the auxiliary sphere
// into a length and a longitude. They're summed to a float's precision, however flat the globe is.
//
// At sigma radians past the equator, a radian of arc is h equatorial radii long, where
//
//     h = sqrt(axis_ratio^2 + e^2 cos^2(azimuth) sin^2(sigma))
//
// and the longitude on the globe falls behind the sphere's by e^2 sin(azimuth) / (1 + h).
import math { pi }
import ./shape { Shape }
import ./trig { Angle, atan2 }

// How near to its target a search over these integrals has to come, in radians or equatorial radii.
// It's a few times their rounding error, and 0.00006 mm on the Earth.
pub const tolerance = 1e-14

// Gauss-Legendre quadrature from 0 to 1.
const node_count = 16

const nodes: [F64; node_count] = [
  0.005299532504175033, 0.02771248846338371, 0.06718439880608412, 0.12229779582249849,
  0.19106187779867811, 0.2709916111713863, 0.35919822461037054, 0.4524937450811813,
  0.5475062549188188, 0.6408017753896295, 0.7290083888286137, 0.8089381222013219,
  0.8777022041775016, 0.9328156011939158, 0.9722875115366163, 0.994700467495825,
]

const weights: [F64; node_count] = [
  0.013576229705877048, 0.031126761969323947, 0.04757925584124639, 0.06231448562776694,
  0.07479799440828837, 0.08457825969750127, 0.09130170752246179, 0.09472530522753425,
  0.09472530522753425, 0.09130170752246179, 0.08457825969750127, 0.07479799440828837,
  0.06231448562776694, 0.04757925584124639, 0.031126761969323947, 0.013576229705877048,
]

// A great circle on the auxiliary sphere, and a starting place on it.
pub data Circle {
  // The bearing at which it crosses the equator going north.
  azimuth: Angle,
  // The radians from that crossing to the start.
  start: F64,
}

// The circle that leaves a reduced latitude on a bearing.
pub fn Circle.through(latitude: Angle, bearing: Angle) -> Circle {
  Circle {
    azimuth: Angle {
      sin: bearing.sin * latitude.cos,
      cos: bearing.cos.hypot(bearing.sin * latitude.sin),
    },
    start: atan2(latitude.sin, bearing.cos * latitude.cos),
  }
}

// The length is in equatorial radii, and the shift is as in series.stet.
pub data Totals { length: F64, longitude_shift: F64 }

// On the flattest globe, panels halve 28 times on the way to the equator, and take 46 more to widen
// again. Half a lap has one such crossing, or parts of two.
const max_panels = 200

// Integrates forward from the start, over an arc of up to pi radians. A longer one may run out of
// panels, and then the totals are NaNs, which end a search.
pub fn Circle.totals(self, shape: Shape, arc: F64) -> Totals {
  swell = shape.eccentricity_squared * @azimuth.cos * @azimuth.cos
  var length = 0.0, lag = 0.0, done = 0.0
  for _ in 0..max_panels {
    if not (done < arc) { break }

    next = min(done + @panel_width(shape, done), arc)
    (panel_length, panel_lag) = panel(shape.axis_ratio, swell, @start + done, next - done)
    length += panel_length
    lag += panel_lag
    done = next
  }

  if done < arc {
    return Totals { length: F64.nan(), longitude_shift: F64.nan() }
  }

  Totals { length, longitude_shift: shape.eccentricity_squared * @azimuth.sin * lag }
}

// Integrates a function of the reduced latitude's sine in the same way. It has to be as smooth as
// h.
pub fn Circle.integral(self, shape: Shape, arc: F64, f: pure fn(F64) -> F64) -> F64 {
  var total = 0.0, done = 0.0
  for _ in 0..max_panels {
    if not (done < arc) { return total }

    next = min(done + @panel_width(shape, done), arc)
    for k in 0..node_count {
      sigma = (next - done).mul_add(nodes[k], @start + done)
      total += (next - done) * weights[k] * f(@azimuth.cos * Angle.of_radians(sigma).sin)
    }

    done = next
  }

  F64.nan()
}

// On a very flat globe h turns sharply at the equator, so the panels get narrow there.
inline fn Circle.panel_width(self, shape: Shape, done: F64) -> F64 {
  at = @start + done
  to_equator = (at - (at / pi).round() * pi).abs()
  max(shape.equator_panel, to_equator / 2.0)
}

// Integrates h and 1 / (1 + h), with one node in each lane.
simd fn panel(axis_ratio: F64, swell: F64, from: F64, width: F64) -> (F64, F64) {
  var lengths = [0.0; node_count], lags = [0.0; node_count]
  for k in 0..node_count {
    sine = Angle.of_radians(width.mul_add(nodes[k], from)).sin
    h = (swell * sine).mul_add(sine, axis_ratio * axis_ratio).sqrt()
    lengths[k] = weights[k] * h
    lags[k] = weights[k] / (1.0 + h)
  }

  var length = 0.0, lag = 0.0
  for k in 0..node_count {
    length += lengths[k]
    lag += lags[k]
  }

  (length * width, lag * width)
}

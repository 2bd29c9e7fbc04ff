// Measures and splits the largest regions that the package promises, and times each.
import ellipsoid { Ellipsoid, Point, Region }
import unix
import ../tests/helpers { earth, solved }
import ../tests/pieces { area_fault }
import ../tests/regions { cap, fiji, has_area, parcel, ring }

const million = 1_000_000

// Each takes up to about a second. The processor's time is counted, since other scripts share it.
const max_seconds = 5.0

fn seconds_used() -> F64 {
  :ok(user, system, _) = Process.resource_usage() else panic("the time can't be read")
  F64(user + system) / 1e6
}

fn timed<T: Owned, E>(name: Str, work: fn() -> T fails E) -> T {
  start = seconds_used()
  result = work()
  seconds = seconds_used() - start
  Console.print("{name}: {seconds.to_fixed(2)} s")
  if seconds > max_seconds { panic("that's too slow") }
  result
}

fn check_ring() {
  globe = Ellipsoid.wgs84()
  region = Region(cap(-70.0, million))
  extent = solved(timed("measure a million corners", () => globe.measure_regions([region]))[0])
  if (extent.area - 15_506_340_665_362.0).abs() > 0.001 * extent.perimeter {
    panic("the ring has {extent}")
  }

  pieces = timed("split them", () => globe.split_region(region))
  if pieces.size != 1
      or pieces[0].outer.size != million + 6
      or not has_area(earth, pieces[0], extent.area) {
    panic("the ring's pieces are wrong")
  }
}

fn check_parcels() {
  hurried = Ellipsoid(earth.a, earth.b, max_search_steps: 0)
  parcels = List.filled(million, Region(parcel()))
  for solution in timed("measure a million parcels", () => hurried.measure_regions(parcels)) {
    extent = solved(solution)
    if (extent.area - 463.547).abs() > 0.086 or (extent.perimeter - 86.167).abs() > 0.001 {
      panic("a parcel has {extent}")
    }
  }
}

// Trying each hole against each leg would take hours.
fn check_lakes() {
  shore = List.filled_by(million, i => {
    turn = (360.0 * F64(i) / F64(million)).to_radians()
    Point(60.0 + 10.0 * turn.sin(), 180.0 + 10.0 * turn.cos())
  })

  lakes = List.filled_by(100_000, i => {
    (south, west) = (55.0 + 0.04 * F64(i / 400), 176.001 + 0.025 * F64(i % 400))
    ring([(south, west), (south, west + 0.01), (south + 0.01, west)])
  })

  region = Region(shore, lakes)
  pieces = timed(
    "split a million corners with 100,000 holes",
    () => Ellipsoid.wgs84().split_region(region),
  )
  counts = pieces.sorted_by(piece => piece.outer[0].longitude).map(piece => piece.holes.size)
  if counts != [60_000, 40_000] { panic("the pieces have {counts} holes") }
}

fn check_spacing() {
  pieces = timed(
    "split the box around Fiji with a spacing of 1.5 m",
    () => Ellipsoid.wgs84().split_region(Region(fiji()), 1.5),
  )

  count = pieces.sum(piece => piece.outer.size - 1)
  if pieces.size != 2 or count != 1_295_886 { panic("{pieces.size} pieces have {count} points") }
  if area_fault(earth, Region(fiji()), pieces) is some(reason) { panic("{reason}") }
}

// The spacings are on both sides of the default `max_points`.
fn check_point_limit() {
  globe = Ellipsoid.wgs84()
  count = globe.split_region(Region(fiji()), 0.0389).sum(piece => piece.outer.size)
  if not (49_900_000 < count <= 50_000_000) { panic("the pieces have {count} points") }
  _ = globe.split_region(Region(fiji()), 0.0388) catch :too_many_points { return }
  panic("too many points weren't refused")
}

fn main() {
  check_ring()
  check_parcels()
  check_lakes()
  check_spacing()
  check_point_limit()
}

// Plans a flight across the Pacific, and prints its track in pieces that a flat map can draw.
import ellipsoid { Ellipsoid, Point, Trip }

fn describe(point: Point) -> Text {
  "{point.latitude.to_fixed(4)}, {point.longitude.to_fixed(4)}"
}

fn main() {
  earth = Ellipsoid.wgs84()
  wellington = Point(-41.32, 174.81)
  cities = [
    ("Sydney", Point(-33.87, 151.21)),
    ("Vancouver", Point(49.28, -123.12)),
    ("Salamanca", Point(40.96, -5.5)),  // This is almost exactly opposite Wellington.
  ]

  Console.print("From Wellington:")
  starts = List.filled(cities.size, wellington)
  for i, solution in earth.measure(starts, cities.map(city => city.1)) {
    Console.print(match solution {
      :converged(way) => {
        bearing = way.start_bearing.to_fixed(2)
        "  {cities[i].0} is {way.distance.to_fixed(3)} m away, on a bearing of {bearing}"
      }
      :not_converged => "  the way to {cities[i].0} didn't converge"
    })
  }

  Console.print(match earth.destinations([Trip(wellington, 90.0, 1_000_000.0)])[0] {
    :converged(arrival) => "  setting out east, 1,000 km leads to {describe(arrival.point)}"
    :not_converged => "  the trip east didn't converge"
  })

  track = earth.add_points([wellington, cities[1].1], 2_500_000.0).points
  for i, piece in earth.split_at_date_line(track) {
    Console.print("The track to Vancouver, piece {i + 1}:")
    for point in piece { Console.print("  {describe(point)}") }
  }
}

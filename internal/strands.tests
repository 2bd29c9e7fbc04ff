fn drawn(corners: [(F64, F64)]) -> Text {
  points = corners.map(corner => Point(corner.0, corner.1))
  strands = draw(Shape(6_378_137.0, 6_356_752.314245179), points, 0, 200)
  strands
    .map(strand => {
      strand.points.map(point => "{point.latitude.round()},{point.longitude}").join(" ")
    })
    .join(" | ")
}

test "a ring that never meets the frame is one closed strand, without its repeats" {
  expect drawn([(1.0, 1.0), (1.0, 1.0), (1.0, 2.0), (2.0, 2.0), (1.0, 1.0)]) == "1,1 1,2 2,2 1,1"
}

test "a ring is broken where it crosses the date line, and not at its first corner" {
  expect drawn([(1.0, 179.0), (1.0, -179.0), (3.0, -179.0), (3.0, 179.0)])
    == "3,180 3,179 1,179 1,180 | 1,-180 1,-179 3,-179 3,-180"
}

test "a corner on the date line goes on its neighbor's edge, and a leg along it is left out" {
  line = each(180.0, -180.0)
  expect drawn([(1.0, line), (5.0, -line), (3.0, 170.0)]) == "5,180 3,170 1,180"
  expect drawn([(1.0, line), (5.0, -170.0), (3.0, -170.0)]) == "1,-180 5,-170 3,-170 1,-180"
  expect drawn([(1.0, line), (5.0, -line), (90.0, 20.0)]) == ""
}

test "a ring meets a pole along meridians, at a corner or in mid-leg" {
  expect drawn([(-90.0, 0.0), (-60.0, 10.0), (-60.0, 20.0)]) == "-90,10 -60,10 -60,20 -90,20"
  expect drawn([(60.0, 90.0), (70.0, -90.0), (50.0, 0.0)]) == "90,-90 70,-90 50,0 60,90 90,90"
  expect drawn([(90.0, 170.0), (-90.0, -150.0), (0.0, 5.0)]) == "90,-170 -90,-170 | -90,5 0,5 90,5"
}

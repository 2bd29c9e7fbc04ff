fn closed(layers_at_origin: Int, strands: [List<(F64, F64)>]) -> Text {
  lines = strands.map(points => {
    var line = Line(Point(points[0].0, points[0].1))
    for (latitude, longitude) in points { line.add(Point(latitude, longitude)) }
    line
  })

  outlines =
    Border { strands: lines, layers_at_origin }.close(Shape(6_378_137.0, 6_356_752.314245179))
  texts = outlines.map(outline => outline.points.map(point => "{point.latitude},{point.longitude}"))
  texts.map(points => points.join(" ")).join(" | ")
}

test "a strand is closed along the edge, or the long way if the ground is on its other side" {
  expect closed(0, [[(3.0, 180.0), (2.0, 170.0), (1.0, 180.0)]]) == "3,180 2,170 1,180 3,180"
  expect closed(1, [[(1.0, 180.0), (2.0, 170.0), (3.0, 180.0)]])
    == "1,180 2,170 3,180 90,180 90,0 90,-180 -90,-180 -90,0 -90,180 1,180"
}

test "ground that covers the frame, with no strand to meet it, is closed by the frame" {
  expect closed(1, []) == "-90,-180 -90,0 -90,180 90,180 90,0 90,-180 -90,-180"
  expect closed(0, []) == ""
}

test "cuts that rounding has swapped don't send a ring around the map" {
  expect closed(0, [[(1.0, 180.0), (2.0, 170.0), (1.001, 180.0)]]) == "1,180 2,170 1.001,180 1,180"
}

test "a corner whose cuts are the same still gets a ring" {
  expect closed(0, [[(0.0, 180.0), (0.0, 179.0), (0.0, 180.0)]]) == "0,180 0,179 -1e-13,180 0,180"
}

test "strands that meet the frame at the same point don't cross there" {
  outer: List<(F64, F64)> = [(0.0, 180.0), (9.0, 170.0), (-9.0, 170.0), (0.0, 180.0)]
  inner: List<(F64, F64)> = [(0.0, 180.0), (-1.0, 175.0), (1.0, 175.0), (0.0, 180.0)]
  expect closed(0, [outer, inner]) == "0,180 9,170 -9,170 0,180 -1,175 1,175 0,180"
}

test "a slit stays with the ring that it meets, even if it sets out across that ring" {
  outer: List<(F64, F64)> = [(0.0, 180.0), (9.0, 170.0), (-9.0, 170.0), (-9.0, 180.0)]
  slit: List<(F64, F64)> = [(0.0, 180.0), (20.0, 175.0), (0.0, 172.0)]
  inner: List<(F64, F64)> = [(-1.0, 171.0), (1.0, 171.0)]
  expect not closed(0, [outer, slit + inner + slit.reversed()]).contains("|")
}

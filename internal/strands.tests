fn points_at(places: [(F64, F64)]) -> List<Point> { places.map(place => Point(place.0, place.1)) }

fn on_first_leg(added: [(F64, F64)], leg_count: Size) -> List<List<Point>> {
  List.filled_by(leg_count, i => if i == 0 { points_at(added) } else { [] })
}

// The added points are the first leg's.
fn drawn(corners: [(F64, F64)], added: [(F64, F64)] = []) -> Text {
  earth = Shape(6_378_137.0, 6_356_752.314245179)
  strands = draw(earth, points_at(corners), on_first_leg(added, corners.size), 0, 200)
  strands
    .map(strand => {
      strand.points.map(point => "{point.latitude.round()},{point.longitude}").join(" ")
    })
    .join(" | ")
}

test "a ring that never meets the frame is one closed strand, without its repeats" {
  expect drawn([(1.0, 1.0), (1.0, 1.0), (1.0, 2.0), (2.0, 2.0), (1.0, 1.0)]) == "1,1 1,2 2,2 1,1"
}

test "a ring is broken where it crosses the date line, and not at its first corner" {
  expect drawn([(1.0, 179.0), (1.0, -179.0), (3.0, -179.0), (3.0, 179.0)])
    == "3,180 3,179 1,179 1,180 | 1,-180 1,-179 3,-179 3,-180"
}

test "a corner on the date line goes on its neighbor's edge, and a leg along it is left out" {
  line = each(180.0, -180.0)
  expect drawn([(1.0, line), (5.0, -line), (3.0, 170.0)]) == "5,180 3,170 1,180"
  expect drawn([(1.0, line), (5.0, -170.0), (3.0, -170.0)]) == "1,-180 5,-170 3,-170 1,-180"
  expect drawn([(1.0, line), (5.0, -line), (90.0, 20.0)]) == ""
}

test "a ring meets a pole along meridians, at a corner or in mid-leg" {
  expect drawn([(-90.0, 0.0), (-60.0, 10.0), (-60.0, 20.0)]) == "-90,10 -60,10 -60,20 -90,20"
  expect drawn([(60.0, 90.0), (70.0, -90.0), (50.0, 0.0)]) == "90,-90 70,-90 50,0 60,90 90,90"
  expect drawn([(90.0, 170.0), (-90.0, -150.0), (0.0, 5.0)]) == "90,-170 -90,-170 | -90,5 0,5 90,5"
}

test "a leg's added points go on either side of its cut, and one that's at the cut is left out" {
  corners = [(0.0, 170.0), (0.0, -170.0), (9.0, 180.0)]
  expect drawn(corners, [(0.0, 175.0), (0.0, each(180.0, -179.9999999999)), (0.0, -175.0)])
    == "9,180 0,170 0,175 0,180 | 0,-180 0,-175 0,-170 9,-180"
}

test "added points that rounding put on or across the date line stay with their own strand" {
  (east, west) = (179.999999999, -179.999999999)
  added = [(-3.0, each(180.0, -180.0, -179.9999999999)), (3.0, each(180.0, -180.0, 179.9999999999))]
  expect drawn([(-9.0, east), (9.0, west), (20.0, 180.0), (-20.0, 180.0)], added)
    == "-20,180 -9,{east} -3,{max_inland_longitude} 0,180 | "
      + "0,-180 3,{-max_inland_longitude} 9,{west} 20,-180"
}

test "added points keep to a pole's meridians, and those along the frame are left out" {
  added = [(80.0, 1e-12), (90.0, 33.0), (80.0, -179.999999999999)]
  expect drawn([(70.0, 0.0), (70.0, 180.0), (50.0, 90.0)], added) == "70,180 50,90 70,0 80,0 90,0"
}

test "an added point on a pole that its leg just misses is kept off the frame" {
  corners = points_at([(80.0, 0.0), (80.0, 179.9999999999999), (50.0, 90.0)])
  strands = draw(Shape(1e6, 1e6), corners, on_first_leg([(90.0, 90.0)], 3), 0, 200)
  expect strands.size == 1 and strands[0].points.size == 5
  expect not strands[0].points.any(point => is_on_frame(point))
}

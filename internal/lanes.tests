test "a lane whose numbers aren't on the globe is left out of the mask" {
  lane = each(0, 15, 16, 31)
  var latitude = [-90.0; quick_width], longitude = [180.0; quick_width]
  var points = [Point(0.0, 0.0); quick_width]
  expect store_points(latitude, longitude, edit points) == all_lanes

  (latitude[lane], longitude[lane]) =
    each((90.001, 0.0), (0.0, -180.001), (F64.nan(), 0.0), (0.0, F64.nan()))
  expect store_points(latitude, longitude, edit points) == ~(u32(1) << lane)
  expect points.count(point => point == Point(-90.0, 180.0)) == quick_width - 1
}

test "a lap passes the frame's points in the order of their places, and uses up the poles" {
  lap = whole().points[1..]
  expect lap.map(point => place(point)).is_sorted()
  expect lap.map(point => poles_ahead(point)) == [540.0, 360.0, 360.0, 180.0, 0.0, 0.0]
}

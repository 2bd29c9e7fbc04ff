test "a script fails on an error that's too large or a NaN, or if it tried nothing" {
  (errors, code) =
    each<(List<F64>, u8)>(([0.5, 1.0], 0), ([1.5, 0.5], 1), ([F64.nan(), 0.5], 1), ([], 1))

  var worst = Worst([("distances", 1.0)])
  for meters in errors { worst.add("distances", meters, () => "here") }
  expect worst.report() == code
}

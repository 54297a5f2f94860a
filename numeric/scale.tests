test "the root mean square is right at any scale" {
  unit = each(1e-300, 1.0, 1e300)
  expect (root_mean_square<F64>([unit, -7.0 * unit]) / unit).is_near(5.0, 1e-14)
}

expect root_mean_square<F64>([1.0, F64.nan()]) == F64.infinity()

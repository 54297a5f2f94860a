test "counts show their step, even when it's written to a few digits" {
  volts = [0.0, 0.00489, 0.0147, 0.0147, 2.44]
  expect least_change<F64>(volts) == 0.00489 and fits_small_changes<F64>(volts, 0.00489)
}

test "a clipped wave's least change isn't its step" {
  counts = [0.0, 3090.0, 5878.0, 8090.0, 9000.0, 9000.0, 9000.0]
  expect not fits_small_changes<F64>(counts, least_change<F64>(counts))
}

test "a signal that settles shows its step" {
  level = noise_level<F64>([9.0, 3.0, 2.5, 2.0, 2.0, 2.0, 2.0, 2.0])
  expect level.is_near(0.5 * (3.0 / 8.0 / F64(12)).sqrt(), 1e-15)
}

test "a constant, a square wave and a ramp show no rounding" {
  expect noise_level(List.filled(each(0, 1, 64), 3.0)) == 0.0
  expect noise_level(List.filled_by(64, n => F64(n / 8 % 2))) == 0.0
  expect noise_level(List.filled_by(64, n => F64(n))) == 0.0
}

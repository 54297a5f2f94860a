test "a signal that settles shows its step" {
  readings = [9.0, 3.0, 2.5, 2.0, 2.0, 2.0, 2.0, 2.0]
  expect step_of<F64>(readings) == 0.5
  expect white_deviation<F64>(readings, 0.5).is_near(0.5 * (3.0 / 8.0 / F64(12)).sqrt(), 1e-15)
}

test "a constant, a square wave and a ramp show no rounding" {
  expect step_of(List.filled(each(0, 1, 64), 3.0)) is none
  expect step_of(List.filled_by(64, n => F64(n / 8 % 2))) is none
  expect step_of(List.filled_by(64, n => F64(n))) is none
}

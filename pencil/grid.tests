test "counts show their step, even when it's written to a few digits" {
  expect step_of<F64>([0.0, 0.00489, 0.0147, 0.0147, 2.44]) == 0.00489
}

test "a clipped wave's least change isn't a step" {
  expect step_of<F64>([0.0, 3090.0, 5878.0, 8090.0, 9000.0, 9000.0, 9000.0]) is none
}

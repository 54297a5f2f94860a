test "counts keep their step unless the given noise is under a quarter of it" {
  volts = [0.0, 0.00489, 0.0147, 0.0147, 2.44]
  expect Steps.allowed_by<F64>(volts, each(0.0014, 1.0)).fixed == 0.00489
  expect Steps.allowed_by<F64>(volts, each(0.0, 0.001)).fixed is none
}

test "a clipped wave's least change isn't its step, but the given noise may be" {
  counts = [0.0, 3090.0, 5878.0, 8090.0, 9000.0, 9000.0, 9000.0]
  expect Steps.allowed_by<F64>(counts, 0.7).fixed is none
  expect Steps.allowed_by<F64>(counts, 1.0).fixed == 1.0
}

test "a reading's whole step is the fixed one, and as much more as its last digit is coarser" {
  digits = [Complex { re: 1.0, im: 10.0 }, Complex(1.0), Complex(0.0)]
  expect Steps { fixed: 4.0 }.of_each(3) == [4.0, 4.0, 4.0]
  expect Steps { digits }.of_each(3) == [10.0, 1.0, 0.0]
  expect Steps { fixed: 4.0, digits }.of_each(3) == [13.0, 4.0, 4.0]
  expect Steps { fixed: 4.0, digits }.of_written(3) == [13.0, 4.0, 0.0]
}

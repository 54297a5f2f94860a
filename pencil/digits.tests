fn real_steps(samples: [F64]) -> List<F64>? { (try steps(samples)).map(one => one.re) }

test "a step follows its reading's size, though trailing zeros are lost" {
  expect real_steps([500.0, -4.52, 1.0, 0.999, 0.0, 0.000251])
    == [1.0, 0.01, 0.01, 0.001, 0.0, 1e-6]
}

test "readings with a fixed step keep it" {
  expect real_steps([901.0, 37.0, -2.0]) == [1.0, 1.0, 1.0]
}

test "samples count as rounded if the longest has 3 to 12 digits" {
  expect real_steps([1.0, each(1.23, 1.23456789012, 4.5200000000000005, 4.519999999999999)])
    is not none
  expect real_steps([1.0, each(0.0, 1200.0, 1.234567890123, 1.0 / 3.0)]) is none
}

test "each part of a complex sample has its own step" {
  expect steps<Complex>([Complex { re: 20.0, im: -0.125 }]) == [Complex { re: 0.1, im: 0.001 }]
}

test "a reading that's a hair under a power of ten has that power's step" {
  expect real_steps([0.9999999999999999, 0.123]) == [0.01, 0.001]
}

const unknown = Noise.unknown(Clues {})

// These are all the singular values, so nothing is unseen.
fn count(sample_count: Size, values: List<F64>, noise: Noise = unknown) -> Size {
  Strengths { sample_count, values, energy: math.dot(values, values) }.count_poles(noise)
}

test "the count ends at the last drop to the noise" {
  expect count(12, [900.0, 90.0, 1.2, 1.1, 1.0, 0.9]) == 2
  expect count(12, [90.0, 90.0, 90.0, 90.0, 0.1, 0.1]) == 4
  expect count(12, [1.5, 1.3, 1.2, 1.1, 1.0, 0.9]) == 0
}

test "a last value that's small by chance doesn't turn the noise into poles" {
  expect count(11, [900.0, 1.3, 1.2, 1.1, 1.0, 0.001]) == 1
}

test "rounding errors and zeros aren't poles" {
  expect count(8, [1.0, 1e-15, 0.0, 0.0]) == 1
  expect count(8, [0.0, 0.0, 0.0, 0.0], each(unknown, Noise.known(0.0))) == 0
}

test "a known noise decides, and lets every sample be used" {
  expect count(4, [5.0, 3.0]) == 0
  expect count(4, [5.0, 3.0], :known(0.0)) == 2
  expect count(4, [5.0, 3.0], :known(0.7)) == 1
  expect count(5, [5.0, 3.0, 2.0], :known(0.0)) == 2
}

test "more values are needed only if poles could hide among them" {
  flat = Strengths { sample_count: 100, values: List.filled(4, 10.0), energy: 900.0 }
  expect flat.count_poles(unknown) == 0
  expect flat.could_hide_poles(unknown, each(20, 50))
  expect not Strengths { ..flat, energy: 4000.0 }.could_hide_poles(unknown, 20)
}

test "the floor under which a value is rounding rises with the record's length" {
  expect count(100, [1.0, 1e-10], :known(0.0)) == 2
  expect count(1_000_000, [1.0, 1e-10], :known(0.0)) == 1
  expect count(1_000_000, [1.0, 2e-9], :known(0.0)) == 2
}

import ./noise { Clues }

const unknown = Noise.unknown(Clues {})

test "counts show their step, even when it's written to a few digits" {
  volts = [0.0, 0.00489, 0.0147, 0.0147, 2.44]
  expect step_of<F64>(volts, each(unknown, Noise.known(0.0014), Noise.known(1.0))) == 0.00489
  expect step_of<F64>(volts, :known(each(0.0, 0.001))) is none
}

test "a clipped wave's least change isn't its step, but the given noise may be" {
  counts = [0.0, 3090.0, 5878.0, 8090.0, 9000.0, 9000.0, 9000.0]
  expect step_of<F64>(counts, each(unknown, Noise.known(0.7))) is none
  expect step_of<F64>(counts, :known(1.0)) == 1.0
}

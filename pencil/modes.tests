import random

test "a mode that adds nothing to the others is left out" {
  mode = Mode { growth: -0.1, turn: 0.0 }
  found = fit([mode, mode], List.filled_by(10, n => (-0.1 * F64(n)).exp()), 0.0).components
  expect found.size == 1 and found[0].log_amplitude.is_near(0.0, 1e-14)
}

test "components are ranked by their energy with no tilt" {
  modes = [Mode { growth: -0.5, turn: 0.0 }, Mode { growth: 0.0, turn: 0.0 }]
  samples = List.filled_by(40, n => 2.0 * (-0.5 * F64(n)).exp() + 1.0)
  found = fit(modes, samples, each(0.0, 0.2, -0.2)).components
  expect found.map(one => one.mode) == modes.reversed()
  expect found[0].strength.is_near(F64(40).sqrt(), 1e-9)
}

expect Mode.of(Complex(0.0)).growth == F64.epsilon().ln()

test "blurred mirror images are merged, in any order, and real poles aren't" (seed: u8) {
  var poles = [
    Complex.polar(0.9, 1.0),
    Complex.polar(0.9, -1.0 + 1e-12),
    Complex.polar(0.9, 1.001),
    Complex.polar(0.9, -1.001),
    Complex { re: 0.5, im: 1e-12 },
    Complex { re: -0.5, im: -1e-12 },
  ]

  var rng = random.new(seed)
  rng.shuffle(edit poles)
  found = merge_mirrors(poles).sorted_by(mode => mode.turn)
  expect found.map(mode => mode.is_pair) == [false, true, true, false]
  for k, turn in [0.0, 1.0, 1.001, pi] { expect found[k].turn.is_near(turn, 1e-11) }
}

import math
import random

test "noise is measured under a few tones or many, unless it's the rounding" {
  var rng = random.new(each(0..5))
  turns = List.filled_by(each(0, 2, 12), k => 0.2 + 0.23 * F64(k))
  samples = List.filled_by(
    300,
    n => math.sum_of(turns, turn => (turn * F64(n)).cos()) + 1e-6 * rng.normal(),
  )
  expect 3e-7 < at_end(samples, List.filled(300, 1e-8)) < 3e-6
  expect at_end(samples, List.filled(300, 1e-6)) == 0.0
}

test "a short record's tones aren't taken for noise" {
  samples = List.filled_by(15, n => math.sum_of([0.4, 1.3, 2.5], turn => (turn * F64(n)).cos()))
  expect at_end(samples, List.filled(15, 1e-8)) == 0.0
}

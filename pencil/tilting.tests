import random
import ./digits
import /test/signals

// A discharge with a hum of some height, in noise, read to three digits.
fn search(noise: F64, seed: Int, hum: F64 = 0.0005, rate: F64 = 0.03) -> Found {
  var rng = random.new(seed)
  readings = List.filled_by(200, n => {
    volts = 5.0 * (-rate * F64(n)).exp() + hum * (1.3 * F64(n)).cos() + noise * rng.normal()
    signals.roughly_written_to(volts, 3)
  })

  find(readings, digits.steps(readings) else panic("the readings are rounded"), 64)
}

test "a record is searched again, tilted, unless its noise is louder than its rounding" {
  quiet = search(0.0, 0)
  expect quiet.poles.size == 3 and quiet.tilt > 0.0 and not quiet.is_noisy

  noisy = search(each(0.01, 0.1), each(0..2))
  expect noisy.poles.size == 1 and noisy.tilt == 0.0 and noisy.is_noisy
}

test "if both searches find the same poles, the one that shows them more clearly is used" {
  quiet = search(0.0, 0, hum: 0.0)
  expect quiet.poles.size == 1 and quiet.tilt > 0.0

  // The loud end's rounding is brief, and the tilt raises a longer stretch of noise to its height.
  noisy = search(0.0001, 0, hum: 0.0, rate: 0.5)
  expect noisy.poles.size == 1 and noisy.tilt == 0.0 and not noisy.is_noisy
}

test "noise at the quiet end lessens the tilt" {
  noisy = search(0.001, 0, hum: 0.0)
  expect noisy.poles.size == 1 and not noisy.is_noisy
  expect 0.0 < noisy.tilt < search(0.0, 0, hum: 0.0).tilt / 4.0
}

test "one fine step, where a wave crosses zero, doesn't tilt the record" {
  expect Ends.of(List.filled(39, 0.01) + [1e-9]) is none
}

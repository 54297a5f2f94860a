import random
import ./digits

// A discharge with a faint hum, in noise, read to three digits.
fn search(noise: F64, seed: Int) -> Found {
  var rng = random.new(seed)
  readings = List.filled_by(200, n => {
    volts = 5.0 * (-0.03 * F64(n)).exp() + 0.0005 * (1.3 * F64(n)).cos() + noise * rng.normal()
    step = F64(10).pow(volts.abs().log10().floor() - 2.0)
    (volts / step).round() * step
  })

  find(readings, digits.steps(readings) else panic("the readings are rounded"), 64)
}

test "a record is searched again, tilted, unless its noise is louder than its rounding" {
  quiet = search(0.0, 0)
  expect quiet.poles.size == 3 and quiet.tilt > 0.0 and not quiet.is_noisy

  noisy = search(each(0.01, 0.1), each(0..2))
  expect noisy.poles.size == 1 and noisy.tilt == 0.0 and noisy.is_noisy
}

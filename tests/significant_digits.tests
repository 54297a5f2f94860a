// Readings that are written to a few significant digits, so that their step follows their size.

import tones { Complex, Options, Tone, analyze, analyze_complex }
import /test/signals { Wave, complex_readings, real_readings, real_samples, written_to }

const capacitor = Wave { decay_rate: 1.0, amplitude: 5.0 }
const ringing = Wave { frequency: 8.0, decay_rate: 3.0, amplitude: 2.0, phase: 0.5 }

// This is tighter than `signals.has_close`, since these records have no noise, and it checks the
// phase and the flag too. The tolerance is relative, and is for the decay rate and the amplitude.
fn is_precise(tone: Tone, wave: Wave, tolerance: F64 = 0.005, radians: F64 = 0.01) -> Bool {
  tone.frequency.is_near(wave.frequency, 0.005 * wave.frequency.abs())
    and tone.decay_rate.is_near(wave.decay_rate, tolerance * wave.decay_rate.abs())
    and tone.amplitude.is_near(wave.amplitude, tolerance * wave.amplitude)
    and tone.phase.is_near(wave.phase, radians)
    and tone.is_growing == (wave.decay_rate < 0.0)
}

fn is_only(found: [Tone], wave: Wave) -> Bool { found.size == 1 and is_precise(found[0], wave) }

test "a capacitor on an autoranging meter is one exponential, at any power of ten" {
  wave = Wave { ..capacitor, amplitude: each(5.0, 0.000005, 5e-290, 5e300) }
  expect is_only(analyze(real_readings([wave], 100, 0.1, each(3, 4)), 0.1).tones, wave)
}

// This is the README's own function, copied as it stands there.
fn to_three_digits(reading: F64) -> F64 {
  if reading == 0.0 { return 0.0 }
  step = F64(10).pow(reading.abs().log10().floor() - 2.0)
  (reading / step).round() * step
}

test "a 1,999-count meter shows one exponential, if the README's advice is followed" {
  shown = real_samples([capacitor], 100, 0.1).map(volts => {
    leading = volts / F64(10).pow(volts.log10().floor())
    written_to(volts, if leading < 1.9995 { 4 } else { 3 })
  })

  expect is_only(analyze(shown.map(reading => to_three_digits(reading)), 0.1).tones, capacitor)
  expect is_only(analyze(shown, 0.1, Options { noise: 0.01 }).tones, capacitor)
}

test "ringing that's written to a few digits is one tone" {
  (size, digits) = each((300, 3), (300, 4), (100, 5))
  expect is_only(analyze(real_readings([ringing], size, 0.01, digits), 0.01).tones, ringing)
}

test "complex ringing with each part written to four digits is one tone" {
  wave = Wave { ..ringing, frequency: -8.0 }
  expect is_only(analyze_complex(complex_readings([wave], 300, 0.01, 4), 0.01).tones, wave)
}

test "the rounding of either part of complex readings isn't a tone, though the other part is 0" {
  direction = each(Complex { re: 1.0, im: 0.0 }, Complex { re: 0.0, im: 1.0 })
  readings = real_readings([capacitor], 100, 0.1, each(3, 4)).map(x => direction * x)
  found = analyze_complex(readings, 0.1).tones
  expect signals.are_near(found, [Wave { ..capacitor, phase: direction.angle() }], 0.005)
}

test "a growing oscillation that's written to four digits is one tone" {
  wave = Wave { ..ringing, decay_rate: -3.0, amplitude: 0.001 }
  expect is_only(analyze(real_readings([wave], 300, 0.01, 4), 0.01).tones, wave)
}

test "a faint tone that stands clear of the fourth digit is found" {
  faint = Wave { frequency: 21.0, decay_rate: 0.5, amplitude: 0.002 }
  found = analyze(real_readings([ringing, faint], 300, 0.01, 4), 0.01).tones
  expect found.size == 2
  expect is_precise(found[0], ringing) and is_precise(found[1], faint, 0.05)
}

test "a long record shows a tone that's smaller than one step" {
  waves = [Wave { frequency: 0.0731, amplitude: 900.0 }, Wave { frequency: 0.19, amplitude: 0.4 }]
  found = analyze(real_samples(waves, 2000, 1.0).map(x => x.round()), 1.0).tones
  expect found.size == 2
  expect signals.is_near(found[0], waves[0], 0.0003)
  expect found[1].frequency.is_near(0.19, 0.0009) and found[1].amplitude.is_near(0.4, 0.02)
}

test "whole numbers are exact if the noise is given as 0" {
  var numbers: List<F64> = [1.0, 1.0]
  for n in 2..16 { numbers.push(numbers[n - 2] + numbers[n - 1]) }

  found = analyze(numbers, 1.0, Options { noise: 0.0 }).tones
  expect found.size == 2
  expect is_precise(found[0], Wave { decay_rate: -0.4812, amplitude: 0.7236 })
  expect is_precise(found[1], Wave { frequency: 0.5, decay_rate: 0.4812, amplitude: 0.2764 })
}

test "a few small whole numbers that double are one growing tone" {
  expect is_only(analyze([1.0, 2.0, 4.0, 8.0], 1.0).tones, Wave { decay_rate: -0.6931 })
}

// The first readings' step is 0.01, and the last ones' is 0.00001 or less.
const hum = Wave { frequency: 2.1, decay_rate: 0.05, amplitude: 0.0005 }

test "a faint tone that only the quiet end shows is found, and listed last" {
  found = analyze(real_readings([capacitor, hum], each(100, 300), 0.1, 3), 0.1).tones
  expect found.size == 2

  // The phase is carried back to the start, where the readings don't show the tone.
  expect is_precise(found[0], capacitor) and is_precise(found[1], hum, 0.05, radians: 0.03)
}

test "the quiet end shows a faint tone at any power of ten, and in imaginary readings" {
  unit = each(1e-100, 1e100)
  waves = [capacitor, hum].map(wave => Wave { ..wave, amplitude: unit * wave.amplitude })
  readings = real_readings(waves, 100, 0.1, 3)
  expect analyze(readings, 0.1).tones.size == 2

  // As complex tones, the hum's mirror images stay apart.
  found = analyze_complex(readings.map(x => Complex { re: 0.0, im: x }), 0.1).tones
  expect found.size == 3 and found[1..].all(tone => tone.frequency.abs().is_near(2.1, 0.01))
}

test "readings that fall through 600 powers of ten are one exponential" {
  readings = List.filled_by(121, n => F64.from_decimal(123, 298 - 5 * n))
  wave = Wave { decay_rate: F64(1e5).ln(), amplitude: 1.23e300 }
  expect is_only(analyze(readings, 1.0).tones, wave)
}

test "an offset at which the readings settle is found" {
  readings = real_readings([capacitor, Wave { amplitude: 0.00002 }], 400, 0.1, 3)
  found = analyze(readings, 0.1).tones
  expect found.size == 2
  expect is_precise(found[0], capacitor) and found[1].amplitude.is_near(0.00002, 1e-7)
}

test "a limit on the poles leaves out the faint tone, and says so" {
  readings = real_readings([capacitor, hum], 300, 0.1, 3)
  analysis = analyze(readings, 0.1, Options { max_poles: each(1, 2) })
  expect is_only(analysis.tones, capacitor) and analysis.has_more
}

// Each reading falls by about as much as the last, so the errors make a sawtooth.
test "a discharge that's so slow that it's nearly a ramp is one exponential" {
  wave = Wave { ..capacitor, decay_rate: 0.00005 + 0.000031 * F64(each(0..12)) }
  found = analyze(real_readings([wave], each(60, 200), 1.0, 4), 1.0).tones
  expect found.size == 1 and is_precise(found[0], wave, 0.05)
}

// The readings where it crosses zero are about 1e-15, and differ from one cycle to the next.
test "rounding that repeats with a steady wave isn't taken for its harmonics" {
  wave = Wave { frequency: each(50.0, 125.0), amplitude: 3.25 }
  found = analyze(real_readings([wave], 400, 0.001, each(3, 5)), 0.001).tones
  expect signals.are_near(found, [wave], 0.005)
}

test "a ripple of half a step is found on a slow discharge" {
  ripple = Wave { frequency: each(0.071, 0.113, 0.237, 0.419), amplitude: 0.005 }
  readings = real_readings([Wave { ..capacitor, decay_rate: 0.00015 }, ripple], 1000, 1.0, 3)
  found = analyze(readings, 1.0).tones
  expect found.size == 2 and found[1].frequency.is_near(ripple.frequency, 0.0003)
}

test "an oscillation at the edge of the rounding is found whole, or not at all" {
  strong = Wave { frequency: 0.067, decay_rate: 0.1, amplitude: 4.0 }
  faint = Wave { frequency: 0.4, decay_rate: 0.25, amplitude: 0.01 * F64(1.1).powi(each(0..16)) }
  found = analyze(real_readings([strong, faint], 75, 1.0, 3), 1.0).tones
  expect signals.is_near(found[0], strong, 0.01)
  expect found.size <= 2 and found[1..].all(tone => tone.frequency.is_near(0.4, 0.05))
}

test "any short decimals can be analyzed, however their sizes jump" (values: List<(i16, i8)>) {
  readings = values.first_items(24).map(((digits, power)) => F64.from_decimal(digits, power))
  expect analyze(readings, 1.0).fit_error.is_finite()
}

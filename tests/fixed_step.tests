// Readings that are rounded to one step whatever their size, as a converter's counts are.

import math { pi }
import tones { Complex, analyze, analyze_complex }
import /test/signals { Wave, are_near, real_samples }

test "a thermometer that settles at one reading still shows one exponential" {
  waves = [Wave { amplitude: 20.0 }, Wave { decay_rate: each(0.3, 0.7), amplitude: 70.0 }]
  readings = real_samples(waves, 100, 1.0).map(x => x.round_to(1))
  expect are_near(analyze(readings, 1.0).tones, waves, 0.002)
}

test "ringing that's rounded away to zeros is still one tone" {
  waves = [Wave { frequency: 0.155, decay_rate: each(0.2, 0.7), phase: 0.3 }]
  readings = real_samples(waves, 100, 1.0).map(x => x.round_to(3))
  expect are_near(analyze(readings, 1.0).tones, waves, 0.005)
}

test "the stairs in slow, coarse readings aren't tones" {
  decay_rate = each(0.002, 0.005)
  waves = [Wave { decay_rate, amplitude: 70.0 }, Wave { amplitude: 20.3 }]
  analysis = analyze(real_samples(waves, 600, 1.0).map(x => x.round()), 1.0)
  expect analysis.tones.size == 2 and analysis.fit_error.is_near(1.0 / F64(12).sqrt(), 0.005)

  // The slower record lasts one time constant, which is too short to settle the two amplitudes.
  if decay_rate == 0.005 { expect are_near(analysis.tones, waves, 0.05) }
}

test "a square wave's flat tops aren't taken for rounding" {
  found = analyze(List.filled_by(64, n => F64(n / 4 % 2) - 0.5), 1.0).tones
  expect found.map(tone => tone.frequency.round_to(9)) == [0.125, 0.375]
}

// A calibration factor hides the digits, so only the runs of equal readings show the rounding.
test "neither stairs nor single precision add tones to imaginary readings" {
  wave = Wave { decay_rate: 0.3, amplitude: 70.0 }
  exact = real_samples([wave], 100, 1.0)
  stairs = exact.map(x => (x * pi).round() / pi)
  readings = if each(true, false) { stairs } else { exact.map(x => F64(F32(x))) }
  found = analyze_complex(readings.map(x => Complex { re: 0.0, im: x }), 1.0).tones
  expect are_near(found, [Wave { ..wave, phase: pi / 2.0 }], 0.005)
}

test "ringing that takes a long time to fade under one step is still one tone" {
  set_time_limit(120s)
  waves = [Wave { frequency: 0.4 / pi, decay_rate: 0.005, amplitude: 900.0 }]
  readings = real_samples(waves, 3000, 1.0).map(x => x.round())
  expect are_near(analyze(readings, 1.0).tones, waves, 0.001)
}

test "a short tone of two steps is found beside ringing that fades under one" {
  waves = [
    Wave { frequency: 0.127, decay_rate: 0.04, amplitude: 90.0 },
    Wave { frequency: 0.31, decay_rate: 0.02, amplitude: 2.0 },
  ]

  found = analyze(real_samples(waves, 300, 1.0).map(x => x.round()), 1.0).tones
  expect found.size == 2 and found[1].frequency.is_near(0.31, 0.002)
}

test "a converter's counts that are written out in volts, to six digits, are one tone" {
  waves = [Wave { frequency: 0.155, decay_rate: 0.2, amplitude: 2.0, phase: 0.3 }]
  step = 5.0 / 1023.0
  readings =
    real_samples(waves, 100, 1.0).map(x => signals.written_to((x / step).round() * step, 6))
  expect are_near(analyze(readings, 1.0).tones, waves, 0.005)
}

const settling = [
  Wave { amplitude: 20.0 },
  Wave { decay_rate: 0.009, amplitude: 70.0 },
  Wave { frequency: 0.16, decay_rate: 0.06, amplitude: 2.0 },
]

test "a short tone of 20 steps is found on readings that end in long stairs" {
  set_time_limit(120s)
  readings = real_samples(settling, 1000, 1.0).map(x => x.round_to(1))
  expect are_near(analyze(readings, 1.0).tones, settling, 0.03)
}

test "stairs that are under the given noise don't turn a constant into a slow oscillation" {
  set_time_limit(120s)
  readings = real_samples(settling, 1000, 1.0).map(x => x.round_to(1))
  found = analyze(readings, 1.0, tones.Options { noise: 0.1 }).tones
  expect are_near(found, settling, 0.03) and found[0].frequency == 0.0
}

test "noise of a few steps adds no tone to readings that have a run" {
  waves = [Wave { frequency: 0.13, decay_rate: 0.08, amplitude: 90.0 }]
  noisy = signals.with_noise(real_samples(waves, 100, 1.0), 2.0, each(0..3))
  readings = noisy.map(x => x.round()) + List.filled(20, 0.0)
  expect are_near(analyze(readings, 1.0).tones, waves, 0.05)
}

test "the quiet end of a converter's written counts shows a tone that's under the loud end's digits" {
  waves = [Wave { decay_rate: 0.06, amplitude: 5.0 }, Wave { frequency: 0.031, amplitude: 0.0004 }]
  step = 0.0001526
  readings =
    real_samples(waves, 200, 1.0).map(x => signals.written_to((x / step).round() * step, 3))
  found = analyze(readings, 1.0).tones
  expect found.size == 2 and found[1].frequency.is_near(0.031, 0.001)
}

test "a clipped wave keeps its harmonics if its noise is given" {
  wave = Wave { frequency: 50.0, amplitude: 10_000.0, phase: -pi / 2.0 }
  counts = real_samples([wave], 200, 0.001).map(x => x.clamp(-9000.0, 9000.0).round())
  found = analyze(counts, 0.001, tones.Options { noise: each(0.0, 1.0) }).tones
  expect found.map(tone => tone.frequency.round()) == [50.0, 150.0, 250.0, 350.0, 450.0]
}

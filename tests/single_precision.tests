// Samples that were stored in single precision. Their errors fade with the signal, so they aren't
// white.

import tones { analyze }
import /test/signals { Wave, are_near, real_samples }

test "single precision adds no tones to a signal that fades" {
  waves = [Wave { frequency: 0.155, decay_rate: each(0.1, 0.2, 0.7), phase: 0.3 }]
  readings = real_samples(waves, 60, 1.0).map(x => F64(F32(x)))
  expect are_near(analyze(readings, 1.0).tones, waves, 1e-6)
}

test "a faint tone in clean samples isn't taken for rounding" {
  waves = [Wave { frequency: 0.1, decay_rate: 0.02 }, Wave { frequency: 0.3, amplitude: 1e-10 }]
  expect are_near(analyze(real_samples(waves, 60, 1.0), 1.0).tones, waves, 1e-4)
}

test "single precision adds no tones to a signal that swells" {
  waves = [Wave { frequency: 0.155, decay_rate: each(-0.1, -0.2, -0.7), phase: 0.3 }]
  readings = real_samples(waves, 60, 1.0).map(x => F64(F32(x)))
  expect are_near(analyze(readings, 1.0).tones, waves, 1e-5)
}

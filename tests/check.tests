import math
import tones { Analysis, Check, Options, analyze, analyze_complex }
import /test/signals { Wave, complex_samples, real_samples, with_noise }

const ringing = [Wave { frequency: 4.0, decay_rate: 0.5, amplitude: 2.0, phase: 1.0 }]

fn check_of(analysis: Analysis) -> Check { analysis.check else panic("nothing was held back") }

test "clean samples are predicted to within rounding" {
  real = analyze(real_samples(ringing, 41, 0.02), 0.02)
  complex = analyze_complex(complex_samples(ringing, 41, 0.02), 0.02)
  for analysis in [real, complex] {
    check = check_of(analysis)
    expect check.held_back == 5 and check.signal > 0.5
    expect check.error < 1e-12 and analysis.fit_error < 1e-12
  }

  later = complex_samples(ringing, 101, 0.02)[100]
  expect real.value_at(2.0).is_near(later.re, 1e-11)
  expect real.tones[0].value_at(2.0).is_near(later.re, 1e-11)
  expect (complex.complex_value_at(2.0) - later).abs() < 1e-11
}

test "both errors are near the noise level when the tones are right" {
  analysis = analyze(with_noise(real_samples(ringing, 500, 0.01), 0.1, 1), 0.01)
  noise = with_noise(List.filled(500, 0.0), 0.1, 1)
  expect analysis.tones.size == 1
  expect analysis.fit_error.is_near((math.dot(noise[..450], noise[..450]) / 450.0).sqrt(), 0.001)
  expect check_of(analysis).error
    .is_near((math.dot(noise[450..], noise[450..]) / 50.0).sqrt(), 0.003)
}

test "held-back samples change the check, and never the tones" (offset: i16) {
  clean = real_samples(ringing, 20, 0.02)
  changed = clean[..16] + clean[16..].map(x => x + F64(offset))
  before = analyze(clean, 0.02, Options { held_back: 4 })
  after = analyze(changed, 0.02, Options { held_back: 4 })
  expect after.tones == before.tones and after.fit_error == before.fit_error
  expect check_of(after).error.is_near(F64(offset).abs(), 1e-9)
}

test "a signal that starts only in the held-back samples fails the check" {
  analysis = analyze([0.0, 0.0, 0.0, 0.0, 1.0, -7.0], 1.0, Options { held_back: 2 })
  expect analysis.tones.is_empty() and analysis.fit_error == 0.0
  expect check_of(analysis).error.is_near(5.0, 1e-14)
    and check_of(analysis).signal.is_near(5.0, 1e-14)
}

test "a prediction that overflows has an infinite error" {
  samples = [1.0, 100.0, 1e4, 1e6] + List.filled(200, 0.0)
  expect check_of(analyze(samples, 1.0, Options { held_back: 200 })).error == F64.infinity()
}

test "any number of the samples can be held back, but no more" {
  samples = [4.0, 2.0, 1.0]
  expect analyze(samples, 1.0, Options { held_back: 0 }).check is none
  expect analyze(samples, 1.0, Options { held_back: 3 }).tones.is_empty()
  expect analyze(samples, 1.0, Options { held_back: 4 }) fails :too_many_held_back
}

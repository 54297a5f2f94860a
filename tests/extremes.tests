// Signals at the ends of what a float can hold, or can tell apart.

import math { pi }
import tones { Complex, Options, Problem, analyze, analyze_complex }
import /test/signals { Wave, are_near, real_samples }

test "a spike in the first sample is a tone that's gone by the second" {
  found = analyze([3.0] + List.filled(each(4, 19), 0.0), 1.0).tones
  expect found.size == 1 and found[0].amplitude.is_near(3.0, 1e-14)
  expect found[0].value_at(1.0).abs() < 1e-14
}

test "a change of under 1 part in 10^12 for each sample is a decay rate of exactly 0" {
  sign = each(1.0, -1.0)
  steady = analyze(real_samples([Wave { frequency: 0.13, decay_rate: sign * 5e-13 }], 40, 1.0), 1.0)
  expect steady.tones[0].decay_rate.bits() == 0 and not steady.tones[0].is_growing

  slow = analyze(real_samples([Wave { frequency: 0.13, decay_rate: sign * 2e-12 }], 40, 1.0), 1.0)
  expect slow.tones[0].decay_rate.is_near(sign * 2e-12, 1e-14)
}

test "a tone that grows from a start too small for a float is listed and flagged" {
  analysis = analyze(List.filled_by(100, n => (10.0 * F64(n - 89)).exp()), 1.0)
  expect analysis.tones.size == 1 and analysis.tones[0].decay_rate.is_near(-10.0, 1e-9)
  expect analysis.tones[0].is_growing and analysis.tones[0].amplitude == 0.0
  expect analysis.value_at(89.0) == 0.0 and analysis.fit_error > 0.1
}

test "a tone has a value even where its exponential alone would overflow" {
  analysis = analyze(real_samples([Wave { decay_rate: -1.0, amplitude: 1e-300 }], 20, 1.0), 1.0)
  expect analysis.value_at(1000.0).ln().is_near(1000.0 + F64(1e-300).ln(), 1e-9)
}

test "exact data shows a tone down to about 10^-12 of the strongest" {
  amplitude = each(2e-12, 5e-14)
  waves = [Wave { frequency: 0.1 }, Wave { frequency: 0.3, amplitude }]
  found = analyze(real_samples(waves, 60, 1.0), 1.0, Options { noise: 0.0 }).tones
  expect are_near(found, if amplitude > 1e-12 { waves[..] } else { waves[..1] }, 0.02)
}

test "the scale of samples that are all imaginary doesn't matter" {
  wave = Wave { decay_rate: 0.05, amplitude: each(1e-300, 1e300) }
  samples = real_samples([wave], 20, 1.0).map(x => Complex { re: 0.0, im: x })
  expect are_near(analyze_complex(samples, 1.0).tones, [Wave { ..wave, phase: pi / 2.0 }], 1e-9)
}

test "the errors don't depend on the interval, even if the record's length overflows" {
  samples = real_samples([Wave { frequency: 0.1, decay_rate: 0.02 }], 60, 1.0)
  analysis = analyze(samples, each(1e-300, 1e307, 1e308))
  expect analysis.fit_error < 1e-12 and analysis.check is some(check) and check.error < 1e-12
}

test "an amplitude that's too large for a float is refused, though every sample fits" {
  samples = List.filled_by(20, n => 1e308 * (2.0 * (-0.1 * F64(n)).exp() - (-0.2 * F64(n)).exp()))
  expect analyze(samples, 1.0) fails :out_of_range
}

test "the first sample that isn't finite is named" {
  bad = each(F64.nan(), F64.infinity(), -F64.infinity())
  expect analyze([1.0, bad, 2.0, bad, 3.0], 1.0) fails :bad_sample(1)
  expect "{Problem.bad_sample(1)}" == "the sample at index 1 isn't finite"
}

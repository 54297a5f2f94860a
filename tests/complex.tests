import random
import tones { Complex, Options, analyze_complex }
import /test/signals { Wave, are_near, complex_samples }

test "complex tones come back from the strongest down, and growth is flagged" {
  waves = [
    Wave { frequency: -12.0, decay_rate: 1.5, amplitude: 9.0, phase: 2.0 },
    Wave { frequency: 30.0, decay_rate: -0.5, amplitude: 2.0, phase: -1.0 },
    Wave { frequency: 7.0, amplitude: 0.5 },
  ]

  found = analyze_complex(complex_samples(waves, 60, 0.01), 0.01).tones
  expect are_near(found, waves, 1e-9)
  expect found.map(tone => tone.is_growing) == [false, true, false]
}

test "opposite frequencies are different tones in complex samples" {
  waves = [Wave { frequency: 0.1, amplitude: 2.0 }, Wave { frequency: -0.1 }]
  expect are_near(analyze_complex(complex_samples(waves, 20, 1.0), 1.0).tones, waves, 1e-9)
}

test "the samples' scale doesn't matter" {
  waves = [
    Wave { frequency: 0.1, decay_rate: 0.05, amplitude: each(1e-305, 1e-160, 1e160, 1.7e308) },
  ]
  expect are_near(analyze_complex(complex_samples(waves, 20, 1.0), 1.0).tones, waves, 1e-9)
}

test "complex zeros have no tones" {
  expect analyze_complex(List.filled(each(0, 1, 2, 100), Complex(0.0)), 1.0).tones.is_empty()
}

test "input that makes no sense is refused" {
  samples = complex_samples([Wave { frequency: 0.1 }], 10, 1.0)
  bad = each(-1.0, F64.nan(), F64.infinity())
  expect analyze_complex(samples, bad) fails :bad_interval
  expect analyze_complex(samples, 0.0) fails :bad_interval
  expect analyze_complex(samples, 1.0, Options { noise: bad }) fails :bad_noise
  expect analyze_complex(samples + [Complex { re: 0.0, im: bad / 0.0 }], 1.0) fails :bad_sample(10)
  expect analyze_complex(samples, 1e-320) fails :out_of_range
}

test "a limit on the poles can part two complex tones of like strength" {
  waves = [Wave { frequency: 0.1, amplitude: 1.1 }, Wave { frequency: -0.3 }]
  analysis = analyze_complex(complex_samples(waves, 110, 1.0), 1.0, Options { max_poles: 1 })
  expect are_near(analysis.tones, waves[..1], 1e-9) and analysis.has_more
}

test "the limit keeps the strongest poles, and says whether there are more" {
  waves = [Wave { frequency: 0.16 }, Wave { frequency: -0.32, decay_rate: 0.36 }]
  max_poles = each(0..=2)
  analysis = analyze_complex(complex_samples(waves, 40, 1.0), 1.0, Options { max_poles })
  expect are_near(analysis.tones, waves[..max_poles], 1e-9)
  expect analysis.has_more == (max_poles < 2)
}

test "the noise that's given for complex samples is that of both parts together" {
  waves = [Wave { frequency: 0.1 }]
  var rng = random.new(each(0..4))
  samples = complex_samples(waves, 100, 1.0)
    .map(z => z + Complex { re: rng.normal(), im: rng.normal() } * 0.1)
  noise = 0.1 * F64(2).sqrt()
  analysis = analyze_complex(samples, 1.0, Options { noise })
  expect are_near(analysis.tones, waves, 0.07) and analysis.fit_error.is_near(noise, 0.02)
}

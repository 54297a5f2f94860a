// Signals that have more poles than `max_poles`, or than its default.

import tones { Options, analyze, analyze_complex }
import ./signals { Wave, are_near, complex_samples, is_near, real_samples }

// Steady tones, from the strongest down, whose frequencies are spread evenly from -0.45 to 0.45.
fn comb(count: Size) -> List<Wave> {
  List.filled_by(count, k => Wave {
    frequency: 0.9 * (F64(k) + 0.5) / F64(count) - 0.45,
    amplitude: 2.0 - F64(k) / F64(count),
    phase: F64(k * k),
  })
}

test "a low limit still finds the strongest of many poles" {
  waves = [Wave { frequency: 0.48, amplitude: 3.0 }] + comb(14)
  analysis = analyze_complex(complex_samples(waves, 50, 1.0), 1.0, Options { max_poles: 1 })
  expect analysis.has_more and analysis.tones.size == 1
  expect analysis.tones[0].frequency.is_near(0.48, 0.01)
}

test "the limit is 64 poles, unless it's raised" {
  set_time_limit(120s)
  waves = comb(74)
  samples = complex_samples(waves, 180, 1.0)
  expect are_near(analyze_complex(samples, 1.0, Options { max_poles: 74 }).tones, waves, 1e-8)

  cut = analyze_complex(complex_samples(comb(65), 160, 1.0), 1.0)
  expect cut.tones.size == 64 and cut.has_more
}

test "the limit holds when the noise is given" {
  waves = [Wave { frequency: 0.16 }, Wave { frequency: 0.32, amplitude: 0.3 }]
  analysis = analyze(real_samples(waves, 60, 1.0), 1.0, Options { noise: 0.001, max_poles: 2 })
  expect are_near(analysis.tones, waves[..1], 0.1) and analysis.has_more
}

test "a limit between two oscillations of like strength keeps the stronger" {
  waves = [Wave { frequency: 0.1, amplitude: 1.1 }, Wave { frequency: 0.3 }]
  analysis = analyze(real_samples(waves, 110, 1.0), 1.0, Options { max_poles: 2 })
  expect are_near(analysis.tones, waves[..1], 0.02) and analysis.has_more
}

test "a limit of one keeps a plain exponential" {
  waves = [Wave { decay_rate: 0.01, amplitude: 5.0 }, Wave { frequency: 0.3, amplitude: 0.1 }]
  analysis = analyze(real_samples(waves, 60, 1.0), 1.0, Options { max_poles: 1 })
  expect are_near(analysis.tones, waves[..1], 0.01) and analysis.has_more
}

test "a limit between oscillations of like strength keeps a true one in a short record" {
  waves = [Wave { frequency: 0.1, amplitude: 1.1 }, Wave { frequency: 0.3 }]
  analysis = analyze(real_samples(waves, 60, 1.0), 1.0, Options { max_poles: each(2, 3) })
  expect are_near(analysis.tones, waves[..1], 1e-9) and analysis.has_more
}

test "the default limit keeps the strongest 64 of a few more tones" {
  set_time_limit(120s)
  waves = comb(68)
  analysis = analyze_complex(complex_samples(waves, 170, 1.0), 1.0)
  expect are_near(analysis.tones, waves[..64], 1e-8) and analysis.has_more
}

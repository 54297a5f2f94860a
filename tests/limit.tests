// Signals that have more poles than `max_poles`, or than its default.

import random
import tones { Analysis, Options, analyze, analyze_complex }
import /test/signals {
  Wave, are_near, complex_samples, is_near, real_samples, with_noise, written_to,
}

// Steady tones, from the strongest down, whose frequencies are spread evenly from -0.45 to 0.45.
fn comb(count: Size) -> List<Wave> {
  List.filled_by(count, k => Wave {
    frequency: 0.9 * (F64(k) + 0.5) / F64(count) - 0.45,
    amplitude: 2.0 - F64(k) / F64(count),
    phase: F64(k * k),
  })
}

test "a low limit still finds the strongest of many poles" {
  waves = [Wave { frequency: 0.48, amplitude: 3.0 }] + comb(14)
  analysis = analyze_complex(complex_samples(waves, 50, 1.0), 1.0, Options { max_poles: 1 })
  expect analysis.has_more and analysis.tones.size == 1
  expect analysis.tones[0].frequency.is_near(0.48, 0.01)
}

test "the limit is 64 poles, unless it's raised" {
  set_time_limit(120s)
  waves = comb(74)
  samples = complex_samples(waves, 180, 1.0)
  expect are_near(analyze_complex(samples, 1.0, Options { max_poles: 74 }).tones, waves, 1e-8)

  cut = analyze_complex(complex_samples(comb(65), 160, 1.0), 1.0)
  expect cut.tones.size == 64 and cut.has_more
}

test "the limit holds when the noise is given" {
  waves = [Wave { frequency: 0.16 }, Wave { frequency: 0.32, amplitude: 0.3 }]
  analysis = analyze(real_samples(waves, 60, 1.0), 1.0, Options { noise: 0.001, max_poles: 2 })
  expect are_near(analysis.tones, waves[..1], 0.1) and analysis.has_more
}

test "a limit between two oscillations of like strength keeps the stronger" {
  waves = [Wave { frequency: 0.1, amplitude: 1.1 }, Wave { frequency: 0.3 }]
  analysis = analyze(real_samples(waves, 110, 1.0), 1.0, Options { max_poles: 2 })
  expect are_near(analysis.tones, waves[..1], 0.02) and analysis.has_more
}

test "a limit of one keeps a plain exponential" {
  waves = [Wave { decay_rate: 0.01, amplitude: 5.0 }, Wave { frequency: 0.3, amplitude: 0.1 }]
  analysis = analyze(real_samples(waves, 60, 1.0), 1.0, Options { max_poles: 1 })
  expect are_near(analysis.tones, waves[..1], 0.01) and analysis.has_more
}

test "a limit between oscillations of like strength keeps a true one in a short record" {
  waves = [Wave { frequency: 0.1, amplitude: 1.1 }, Wave { frequency: 0.3 }]
  analysis = analyze(real_samples(waves, 60, 1.0), 1.0, Options { max_poles: each(2, 3) })
  expect are_near(analysis.tones, waves[..1], 1e-9) and analysis.has_more
}

test "the default limit keeps the strongest 64 of a few more tones" {
  set_time_limit(120s)
  waves = comb(68)
  analysis = analyze_complex(complex_samples(waves, 170, 1.0), 1.0)
  expect are_near(analysis.tones, waves[..64], 1e-8) and analysis.has_more
}

fn analyze_up_to(samples: [F64], max_poles: Size) -> Analysis {
  analyze(samples, 1.0, Options { max_poles })
}

test "a limit only cuts the list short, after the last whole tone that fits" (seed: u32) {
  var rng = random.new(seed)
  waves = List.filled_by(3, k => Wave {
    frequency: if k == 0 and rng.chance(0.5) {
      0.0
    } else {
      0.16 * (F64(k) + 0.3 + 0.5 * rng.float())
    },
    decay_rate: 0.1 * rng.float() - 0.02,
    amplitude: 0.5 + rng.float(),
    phase: rng.float(),
  })

  exact = real_samples(waves, rng.between(24, 32), 1.0)
  samples = match rng.below(3) {
    0 => exact
    1 => with_noise(exact, 0.001, seed)
    else => exact.map(x => written_to(x, 4))
  }

  all = analyze_up_to(samples, 64).tones
  costs = all.map(tone => if 0.0 < tone.frequency < 0.5 { 2 } else { 1 })
  limit = rng.between(0, 6)
  cut = analyze_up_to(samples, limit)
  expect cut.tones == all.first_items(cut.tones.size)
  expect cut.has_more == (costs.sum() > limit)
  expect cut.tones.size == all.size or costs[..cut.tones.size + 1].sum() > limit
}

// A ramp, or a late start, is matched by tones whose huge amplitudes cancel.
test "a limit doesn't keep one of several tones that cancel, in place of a strong one" {
  wave = Wave { frequency: 0.13, decay_rate: 0.01 }
  var samples = real_samples([wave], each(60, 101), 1.0)
  if each(true, false) {
    for n in 0..samples.size { samples[n] += 0.0005 * F64(n) }
  } else {
    samples[1] += 0.2
  }

  analysis = analyze_up_to(samples, each(2, 3))
  expect is_near(analysis.tones[0], wave, 0.02) and analysis.has_more and analysis.fit_error < 0.04
}

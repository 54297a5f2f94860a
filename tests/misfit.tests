// Records that aren't a few tones. Matching them can take more cancellation than a float can hold.

import math
import random
import tones { Baseline, Complex, Options, analyze, analyze_complex }
import /test/signals { Wave, are_near, complex_samples, real_samples }

const decay = Wave { decay_rate: 0.1 }

fn late_start() -> List<F64> { List.filled(37, 0.0) + real_samples([decay], 163, 1.0) }

test "a late start is fitted no worse than by an empty list" {
  (level, baseline, most) = each(
    (0.0, Baseline.absent, 0.17507),
    (0.0, Baseline.estimated, 0.16505),
    (21.0, Baseline.given(21.0), 0.17507),
  )
  expect analyze(late_start().map(x => x + level), 1.0, Options { baseline }).fit_error <= most
}

test "a spike is fitted no worse than by an empty list" {
  var samples = real_samples([Wave { ..decay, amplitude: 0.001 }], 60, 1.0)
  samples[29] += 1.0
  analysis = analyze(samples, 1.0)
  expect analysis.fit_error <= 0.13610 and not analysis.tones.any(tone => tone.is_growing)
}

// A float's last digits decide which of these spikes can be fitted.
test "the signal's own tone outlasts a spike that can't be fitted" {
  wave = Wave { ..decay, frequency: 0.127 }
  var samples = real_samples([wave], 120, 1.0)
  samples[each(25..35)] += 1.0
  analysis = analyze(samples, 1.0)
  expect analysis.fit_error < 0.2
  expect analysis.tones.any(
    tone => tone.frequency.is_near(0.127, 0.001) and tone.decay_rate.is_near(0.1, 0.002)
  )

  // Where false tones do fit the spike, they can take a share in the amplitude.
  if analysis.tones.size == 1 { expect are_near(analysis.tones, [wave], 0.02) }
}

test "a limit doesn't move the baseline of a record that can't be fitted" {
  options = Options { baseline: :estimated }
  cut = analyze(late_start(), 1.0, Options { ..options, max_poles: each(0, 3) })
  expect cut.baseline == analyze(late_start(), 1.0, options).baseline
}

test "a late start is one tone from its strike" {
  analysis = analyze(late_start(), 1.0, Options { start_at_strike: true })
  expect analysis.start == 37 and are_near(analysis.tones, [decay], 1e-9)
}

test "huge tones that cancel are kept if they do fit" {
  (slope, decay_rate) = each((1.0, 0.1), (1.0 / 7.0, 0.0))
  samples = List.filled_by(100, n => (1.0 + slope * F64(n)) * (-decay_rate * F64(n)).exp())
  analysis = analyze(samples, 1.0)
  expect analysis.fit_error < 1e-6 and analysis.check is some(check) and check.error < 1e-6
}

test "no record with a break in it is fitted worse than by an empty list" (seed: u32) {
  set_time_limit(120s)
  var rng = random.new(seed)
  wave = Wave { frequency: 0.2 * F64(rng.below(2)), decay_rate: 0.2 * rng.float() - 0.05 }
  var samples = complex_samples([wave], rng.between(40, 90), 1.0)
  at = rng.between(samples.size / 5, samples.size / 2)
  match rng.below(3) {
    0 => samples[..at].fill(Complex(0.0))
    1 => samples[at..].fill(Complex(0.0))
    else => samples[at].re += 1000.0 * rng.float()
  }

  is_real = rng.chance(0.7)
  if is_real { samples = samples.map(z => Complex(z.re)) }
  (baseline, level) = match rng.below(3) {
    0 => (Baseline.absent, Complex(0.0))
    1 => (Baseline.given(0.25), Complex(0.25))
    else => (Baseline.estimated, math.sum_of(samples, z => z) / F64(samples.size))
  }

  options = Options { baseline, held_back: 0, noise: if rng.chance(0.3) { 0.0 } else { none } }
  analysis = if is_real {
    analyze(samples.map(z => z.re), 1.0, options)
  } else {
    analyze_complex(samples, 1.0, options)
  }

  with_none = (math.sum_of(samples, z => (z - level).abs().powi(2)) / F64(samples.size)).sqrt()
  expect analysis.fit_error <= with_none * (1.0 + 1e-12)
}

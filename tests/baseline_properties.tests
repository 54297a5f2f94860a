// What holds of an estimated baseline for any samples.

import random
import tones { Analysis, Complex, Options, Tone, analyze, analyze_complex }
import /test/signals { Wave, are_near, complex_samples, real_samples, with_noise }

const estimated = Options { baseline: :estimated }

fn wave_of(tone: Tone) -> Wave {
  Wave {
    frequency: tone.frequency,
    decay_rate: tone.decay_rate,
    amplitude: tone.amplitude,
    phase: tone.phase,
  }
}

fn level_of(analysis: Analysis) -> Complex { analysis.baseline else panic("there's no baseline") }

fn only_level_moved(before: Analysis, after: Analysis, amount: Complex) -> Bool {
  (level_of(after) - level_of(before) - amount).abs() < 1e-6
    and are_near(after.tones, before.tones.map(tone => wave_of(tone)), 1e-6)
    and after.has_more == before.has_more
}

test "ringing in noise is the same tone on any baseline, even one that's under the noise" {
  wave = Wave { frequency: 8.0, decay_rate: 3.0, amplitude: 0.5, phase: 0.5 }
  samples = with_noise(real_samples([wave], 200, 0.01), 0.02, 1)
  before = analyze(samples, 0.01, estimated)
  expect before.tones.size == 1 and before.tones[0].frequency.is_near(8.0, 0.05)
  expect 0.0 < level_of(before).abs() < 0.01

  amount = each(-40.0, 101_325.0)
  after = analyze(samples.map(x => x + amount), 0.01, estimated)
  expect only_level_moved(before, after, Complex(amount))
}

test "adding an amount to every sample moves only the baseline" (seed: u32, re: i16, im: i16) {
  var rng = random.new(seed)
  waves = List.filled_by(rng.between(0, 2), k => Wave {
    frequency: if k == 0 and rng.chance(0.5) { 0.0 } else { 0.05 + 0.4 * rng.float() },
    decay_rate: 0.05 + 0.2 * rng.float(),
    amplitude: 0.1 + rng.float(),
    phase: rng.float(),
  })

  samples = complex_samples(waves, rng.between(4, 24), 1.0)
    .map(z => z + Complex { re: rng.normal(), im: rng.normal() } * 0.003)
  amount = Complex { re: F64(re), im: F64(im) } / 100.0
  moved = samples.map(z => z + amount)
  noise: F64? = if rng.chance(0.5) { 0.005 } else { none }
  options = Options { ..estimated, noise, max_poles: rng.between(1, 4) }
  expect only_level_moved(
    analyze_complex(samples, 1.0, options),
    analyze_complex(moved, 1.0, options),
    amount,
  )
  expect only_level_moved(
    analyze(samples.map(z => z.re), 1.0, options),
    analyze(moved.map(z => z.re), 1.0, options),
    Complex(amount.re),
  )
}

test "whether a very faint tone is found doesn't depend on the baseline's level" {
  faint = Wave { frequency: 0.3, amplitude: each(3e-8, 1e-7, 3e-7, 1e-5) }
  waves = [Wave { frequency: 0.1, decay_rate: 0.05 }, faint]
  samples = with_noise(real_samples(waves, 100, 1.0), 1e-8, 1)
  before = analyze(samples, 1.0, estimated)
  after = analyze(samples.map(x => x + 10.0), 1.0, estimated)
  expect only_level_moved(before, after, Complex(10.0))
  if faint.amplitude >= 3e-7 { expect before.tones.size == 2 }
}

test "single precision adds no tones to a signal that fades to its baseline" {
  waves = [Wave { frequency: 0.155, decay_rate: each(0.1, 0.2, 0.7), phase: 0.3 }]
  level = each(0.0, 0.001, 21.0)
  readings = real_samples(waves, 60, 1.0).map(x => F64(F32(x + level)))
  expect are_near(analyze(readings, 1.0, estimated).tones, waves, 1e-5)
}

// A noise level of 0 makes the solver use every pole that it can.
test "no samples give more unknowns than there are samples" (first: i8, rest: List<i8>) {
  samples = [F64(first)] + rest.first_items(23).map(value => F64(value))
  analysis = analyze(samples, 1.0, Options { ..estimated, noise: 0.0, held_back: 0 })
  expect level_of(analysis).re.is_finite() and level_of(analysis).im == 0.0
  expect 1 + analysis.tones.sum(tone => if 0.0 < tone.frequency < 0.5 { 4 } else { 2 })
    <= samples.size
  expect not analysis.tones.any(tone => tone.frequency == 0.0 and tone.decay_rate == 0.0)
}

// Once the baseline is gone, the squares of what's left would underflow.
test "a part that's lost in the rounding of the other part's baseline gives no tones" {
  height = F64(10).powi(-each(70, 78, 80, 145, 150, 155, 160, 300))
  samples = with_noise(List.filled(40, 0.0), height, 1).map(im => Complex { re: 1.0, im })
  options = Options { baseline: each(:estimated, :given(1.0)) }
  expect analyze_complex(samples, 1.0, options).tones.is_empty()
}

import math { pi }
import random
import tones { Options, analyze }
import /test/signals { Wave, are_near, is_near, real_samples, with_noise }

const beam = [
  Wave { frequency: 5.0, decay_rate: 0.8, amplitude: 3.0, phase: 0.4 },
  Wave { frequency: 31.3, decay_rate: 2.0, amplitude: 1.0, phase: -2.0 },
]

test "each oscillation of a struck beam is one tone" {
  expect are_near(analyze(real_samples(beam, each(30, 31, 200), 0.01), 0.01).tones, beam, 1e-9)
}

test "noise moves the tones a little, and adds none" {
  samples = with_noise(real_samples(beam, 200, 0.01), 0.02, each(0..3))
  expect are_near(analyze(samples, 0.01, Options { noise: each(none, 0.02) }).tones, beam, 0.05)
}

test "a cooling object is a constant and a plain exponential" {
  waves = [Wave { decay_rate: 0.002, amplitude: 70.0 }, Wave { amplitude: 5.0, phase: pi }]
  found = analyze(real_samples(waves, 30, 60.0), 60.0).tones
  expect are_near(found, waves, 1e-9)
  expect found.all(tone => tone.frequency == 0.0 and not tone.is_growing)
}

test "a signal that alternates is one tone at half of the sampling rate" {
  found = analyze([-8.0, 4.0, -2.0, 1.0, -0.5], 0.25).tones
  expect are_near(
    found,
    [Wave { frequency: 2.0, decay_rate: F64(16).ln(), amplitude: 8.0, phase: pi }],
    1e-12,
  )
}

test "tones that are too close for a Fourier transform are told apart" {
  waves = [Wave { frequency: 0.2, amplitude: 2.0 }, Wave { frequency: 0.201, phase: 1.0 }]
  expect are_near(analyze(real_samples(waves, 50, 1.0), 1.0).tones, waves, 1e-8)
}

test "slow growth is flagged, and a steady or fading tone isn't" {
  decay_rate = each(-0.3, -1e-10, 0.0, 1e-10, 0.3)
  [tone] = analyze(
    real_samples([Wave { frequency: each(0.0, 0.13), decay_rate }], 40, 1.0),
    1.0,
  ).tones else {
    panic("there should be one tone")
  }

  expect tone.is_growing == (decay_rate < 0.0)
}

test "zeros have no tones" {
  expect analyze(List.filled(each(0, 1, 2, 3, 1000), each(0.0, -0.0)), 0.1).tones.is_empty()
}

test "any few distinct waves are recovered" (seed: u32) {
  var rng = random.new(seed)
  waves = List.filled_by(rng.between(1, 3), k => Wave {
    frequency: if k == 0 and rng.chance(0.5) {
      0.0
    } else {
      0.02 + 0.16 * F64(k) + 0.1 * rng.float()
    },
    decay_rate: 0.2 * rng.float() - 0.1,
    amplitude: 0.1 + rng.float(),
    phase: if k == 0 { pi } else { 6.0 * rng.float() - 3.0 },
  })

  found = analyze(real_samples(waves, rng.between(16, 30), 1.0), 1.0).tones
  expect found.size == waves.size
  expect waves.all(wave => found.any(tone => is_near(tone, wave, 1e-8)))
}

// A noise level of 0 makes the solver use every pole that it can.
test "no samples give mirror images, or more unknowns than there are samples" (values: List<i8>) {
  samples = values.first_items(24).map(value => F64(value))
  held_back = samples.size / 8
  found = analyze(samples, 1.0, Options { noise: 0.0, held_back }).tones
  expect found.all(tone => 0.0 <= tone.frequency <= 0.5)
  expect found.sum(tone => if 0.0 < tone.frequency < 0.5 { 4 } else { 2 })
    <= samples.size - held_back
  for k, tone in found {
    expect not found[..k].any(other => {
      other.frequency == tone.frequency and other.decay_rate == tone.decay_rate
    })
  }
}

// At a few of these sizes, the two poles come out exactly equal.
test "a repeated pole, as in critical damping or a ramp, is still fitted" {
  (size, start, ratio) = (each(10..36), each(0.0, 1.0, 2.0), each(0.5, 1.0, -1.0))
  samples = List.filled_by(size, n => (F64(n) + start) * F64(ratio).powi(n))
  expect analyze(samples, 1.0, Options { held_back: 0 }).fit_error < 1e-5
}

test "a small wave in noise is found on top of a large constant" {
  waves = [Wave { amplitude: 101_325.0 }, Wave { frequency: 0.16, amplitude: 0.8 }]
  expect are_near(analyze(with_noise(real_samples(waves, 100, 1.0), 0.1, 1), 1.0).tones, waves, 0.1)
}

test "a limit on the poles keeps whole oscillations" {
  waves = [Wave { frequency: 0.16 }, Wave { frequency: 0.32, amplitude: 0.3 }]
  max_poles = each(0..=4)
  analysis = analyze(real_samples(waves, 60, 1.0), 1.0, Options { max_poles })
  expect are_near(analysis.tones, waves[..max_poles / 2], 0.1)
  expect analysis.has_more == (max_poles < 4)
}

test "the given noise is in the samples' units, and hides only the tones that are under it" {
  unit = each(1e-200, 1e-6, 1.0, 1e6, 1e200)
  waves = [
    Wave { frequency: 0.1, amplitude: unit },
    Wave { frequency: 0.3, amplitude: unit / 100.0 },
  ]
  samples = real_samples(waves, 100, 1.0)
  expect are_near(analyze(samples, 1.0, Options { noise: 0.008 * unit }).tones, waves, 1e-9)
  expect are_near(analyze(samples, 1.0, Options { noise: 0.012 * unit }).tones, waves[..1], 0.001)
  expect analyze(samples, 1.0, Options { noise: 1.2 * unit }).tones.is_empty()
}

test "a tone that's no higher than the noise is found in a few hundred samples" {
  waves = [Wave { frequency: 0.16, amplitude: 0.8 }]
  found = analyze(with_noise(real_samples(waves, 200, 1.0), 1.0, each(0..4)), 1.0).tones
  expect found.size == 1 and found[0].frequency.is_near(0.16, 0.003)
}

test "a faint tone in noise is found beside one that fades" {
  waves = [Wave { frequency: 0.1, decay_rate: 0.05 }, Wave { frequency: 0.3, amplitude: 0.002 }]
  found = analyze(with_noise(real_samples(waves, 100, 1.0), 0.001, each(0..4)), 1.0).tones
  expect found.size == 2 and found[1].frequency.is_near(0.3, 0.003)
}

test "an oscillation at the edge of the given noise is found whole, or not at all" {
  wave = Wave { frequency: 0.08, decay_rate: 0.1, phase: 0.5 }
  noise = 0.1 * F64(1.05).powi(each(0..20))
  found = analyze(real_samples([wave], 50, 1.0), 1.0, Options { noise }).tones
  expect found.is_empty() or are_near(found, [wave], 1e-9)
}

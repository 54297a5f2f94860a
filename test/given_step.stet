// Long records of counts, with `noise` set to a step, as the README advises.

import math { tau }
import random { Rng }
import tones { Options }
import ./records { are_matches, passes, readings, spread, tones_in }
import ./signals { Wave, are_close, has_close }

fn ringing(size: Size) -> Wave {
  Wave { frequency: 0.8 / tau, decay_rate: 15.0 / F64(size), amplitude: 900.0 }
}

fn gives_its_waves(waves: [Wave], size: Size, noise: F64 = 1.0) -> Bool {
  passes("{waves.size} waves in {size} counts, with noise {noise}", 1, 1, rng => {
    counts = readings(edit rng, waves, size, 0.0, x => x.round())
    are_close(tones_in(counts, Options { noise }), waves)
  })
}

fn finds_faint_tone(strong: Wave, noise: F64) -> Bool {
  faint = Wave { frequency: 2.0 / tau, amplitude: 0.2 }
  passes("a fifth of a step in noise of {noise}", 9, 10, rng => {
    counts = readings(edit rng, [strong, faint], 50_000, noise, x => x.round())
    found = tones_in(counts, Options { noise: 1.0 })
    found.size == 2
      and has_close(found, strong)
      and found[1].frequency.is_near(faint.frequency, 0.01 * faint.frequency)
      and found[1].amplitude.is_near(faint.amplitude, 0.3 * faint.amplitude)
  })
}

type Kind = fading | lasting | cooling

// Amplitudes are in steps.
fn Kind.draw(self, edit rng: Rng, size: Size) -> List<Wave> {
  lifetimes = if self == :lasting { 3.0 * rng.float() } else { spread(edit rng, 6.0, 20.0) }
  List.filled_by(rng.between(1, 2), k => Wave {
    frequency: if self == :cooling and k == 0 {
      0.0
    } else {
      0.24 * (F64(k) + 0.3 + 0.5 * rng.float())
    },
    decay_rate: lifetimes / F64(size),
    amplitude: spread(edit rng, 10.0, 900.0),
    phase: rng.float(),
  })
}

// The converter may have a little noise of its own, though too little to make its rounding white.
fn gives_drawn_waves(edit rng: Rng, kind: Kind) -> Bool {
  size = rng.between(10_000, 70_000)
  waves = kind.draw(edit rng, size)
  step = if rng.chance(0.5) { 1.0 } else { spread(edit rng, 1e-6, 1.0) }
  noise = if rng.chance(0.5) { 0.0 } else { 0.3 * rng.float() }
  counts = readings(edit rng, waves, size, noise, x => x.round() * step)

  found = tones_in(counts, Options { noise: step }, rng.chance(0.7))
  are_matches(found, waves, size)
}

// Its few different readings are all many steps apart.
fn gives_periodic_wave(edit rng: Rng) -> Bool {
  wave = Wave {
    frequency: 1.0 / F64(rng.between(5, 50)),
    amplitude: spread(edit rng, 100.0, 10_000.0),
    phase: tau * rng.float(),
  }

  step = if rng.chance(0.5) { 1.0 } else { spread(edit rng, 1e-6, 1.0) }
  counts = readings(edit rng, [wave], 15_000, 0.0, x => x.round() * step)
  found = tones_in(counts, Options { noise: step }, rng.chance(0.7))
  are_matches(found, [wave], counts.size)
}

fn main() {
  small = Wave { frequency: 2.0 / tau, decay_rate: 0.0003, amplitude: 3.0 }
  var results: List<Bool> = [
    gives_its_waves([ringing(50_000)], 50_000),
    gives_its_waves([ringing(100_000)], 100_000),
    gives_its_waves([ringing(50_000), small], 50_000),

    // The noise may also be given as the rounding's own deviation.
    gives_its_waves([ringing(50_000)], 50_000, noise: 0.29),
    passes("periodic", 30, 30, rng => gives_periodic_wave(edit rng)),
    finds_faint_tone(ringing(50_000), 1.0),

    // This ringing is still loud when the record ends, so it carries the faint tone across steps.
    finds_faint_tone(ringing(500_000), 0.01),
  ]

  for kind in Kind.all {
    results.push(passes(kind.name, 20, 20, rng => gives_drawn_waves(edit rng, kind)))
  }

  if results.has(false) { panic("with the noise given, counts gave the wrong tones") }
}

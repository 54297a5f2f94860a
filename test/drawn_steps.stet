// Draws signals that are read to a fixed step until they settle, and counts the records whose tones
// aren't the signal's own.

import math { tau }
import random { Rng }
import ./records { Tally, tones_in }
import ./signals { Wave, complex_samples, map_parts, roughly_written_to }

table Kind          | fewest_samples: Size | most_samples: Size {
  long_ringing      | 1000                 | 4000
  written_counts    | 80                   | 1000
  ringing_on_stairs | 1000                 | 4000
}

// Amplitudes are in steps. The tones are far apart, and many steps high, so the readings show each
// of them plainly.
fn draw_ringing(edit rng: Rng, size: Size) -> List<Wave> {
  List.filled_by(rng.between(1, 3), k => Wave {
    frequency: 0.16 * (F64(k) + 0.3 + 0.5 * rng.float()),
    decay_rate: (9.0 + 9.0 * rng.float()) / F64(size),
    amplitude: 30.0 * F64(30).pow(rng.float()),
    phase: tau * rng.float(),
  })
}

// A slow exponential settles at an offset, and a tone of 10 steps or more rings at its start.
fn draw_settling(edit rng: Rng, size: Size) -> List<Wave> {
  offset = Wave {
    frequency: 0.0,
    decay_rate: 0.0,
    amplitude: 20.0 + 200.0 * rng.float(),
    phase: 0.0,
  }

  slow = Wave {
    ..offset,
    decay_rate: (6.0 + 12.0 * rng.float()) / F64(size),
    amplitude: 100.0 + 600.0 * rng.float(),
  }

  ringing = Wave {
    frequency: 0.05 + 0.4 * rng.float(),
    decay_rate: (20.0 + 40.0 * rng.float()) / F64(size),
    amplitude: 10.0 + 30.0 * rng.float(),
    phase: tau * rng.float(),
  }

  [offset, slow, ringing]
}

const record_count = 400

fn passes(kind: Kind) -> Bool {
  var rng = random.new(Int(kind)), tally = Tally {}
  for _ in 0..record_count {
    size = rng.between(kind.fewest_samples, kind.most_samples)
    waves = if kind == :ringing_on_stairs {
      draw_settling(edit rng, size)
    } else {
      draw_ringing(edit rng, size)
    }

    step = if rng.chance(0.3) { 1.0 } else { F64(1e-6).pow(rng.float()) }
    digits = rng.between(3, 8)
    samples = map_parts(complex_samples(waves, size, 1.0), x => {
      reading = x.round() * step
      if kind == :written_counts { roughly_written_to(reading, digits) } else { reading }
    })

    tally.add(tones_in(samples, is_real: rng.chance(0.6)), waves, waves, size)
  }

  tally.passes(kind.name)
}

fn main() {
  failed = Kind.all.filter(kind => not passes(kind))
  if not failed.is_empty() { panic("too many mistakes in {failed}") }
}

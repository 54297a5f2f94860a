// Noisy readings of a few digits, with a faint tone that's under the rounding of their loud end.

import math { tau }
import random { Rng }
import ./records { are_matches, passes, readings, spread, tones_in }
import ./signals { Wave, has_close, roughly_written_to }

const loud = Wave { decay_rate: 0.2, amplitude: 5.0 }
const faint = Wave { frequency: 0.9 / tau, decay_rate: 0.005, amplitude: 0.0003 }

fn finds_beside_loud(others: [Wave], wanted: Size) -> Bool {
  passes("an exponential and {others.size} faint tones", wanted, 100, rng => {
    found =
      tones_in(readings(edit rng, [loud] + others, 400, 0.000003, x => roughly_written_to(x, 3)))
    found.size == 1 + others.size
      and has_close(found, loud)
      and others.all(wave => has_close(found, wave, 0.2))
  })
}

// The loud waves are gone by the middle of the record. The faint one, if there is one, stands 13 to
// 1,000 times above the noise at the quiet end, which may come first or last.
fn gives_drawn_waves(edit rng: Rng, has_faint: Bool) -> Bool {
  size = rng.between(200, 1000)
  digits = rng.between(3, 6)
  var waves = List.filled_by(rng.between(1, 2), k => Wave {
    frequency: if k == 0 and rng.chance(0.5) {
      0.0
    } else {
      0.16 * (F64(k) + 0.3 + 0.5 * rng.float())
    },
    decay_rate: spread(edit rng, 40.0, 80.0) / F64(size),
    amplitude: spread(edit rng, 1.0, 10.0),
  })

  height = F64(10).powi(-digits) * spread(edit rng, 0.001, 1.0)
  lifetimes = 2.0 * rng.float()
  noise = height * (-lifetimes).exp() / spread(edit rng, 13.0, 1000.0)
  if has_faint {
    waves.push(Wave {
      frequency: 0.35 + 0.1 * rng.float(),
      decay_rate: lifetimes / F64(size),
      amplitude: height,
      phase: tau * rng.float(),
    })
  }

  if rng.chance(0.25) { waves = waves.map(wave => records.reversed(wave, size)) }
  samples = readings(edit rng, waves, size, noise, x => roughly_written_to(x, digits))
  found = tones_in(samples, is_real: rng.chance(0.7))
  are_matches(found, waves, size)
}

fn main() {
  results = [
    finds_beside_loud([faint], 95),
    finds_beside_loud([], 97),
    passes("drawn with a faint tone", 990, 1000, rng => gives_drawn_waves(edit rng, true)),
    passes("drawn without one", 990, 1000, rng => gives_drawn_waves(edit rng, false)),
  ]

  if results.has(false) { panic("noise at the quiet end too often changed the tones") }
}

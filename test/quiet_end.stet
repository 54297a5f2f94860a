// Noisy readings of a few digits, with a faint tone that's under the rounding of their loud end.

import math { tau }
import ./records { Wave, has_close, passes, readings, tones_in, written_to }

const loud = Wave { decay_rate: 0.2, amplitude: 5.0 }
const faint = Wave { frequency: 0.9 / tau, decay_rate: 0.005, amplitude: 0.0003 }

fn finds_beside_loud(others: [Wave], wanted: Size) -> Bool {
  passes("an exponential and {others.size} faint tones", wanted, 100, rng => {
    found = tones_in(readings(edit rng, [loud] + others, 400, 0.000003, x => written_to(x, 3)))
    found.size == 1 + others.size
      and has_close(found, loud)
      and others.all(wave => has_close(found, wave, 0.2))
  })
}

fn main() {
  results = [finds_beside_loud([faint], 95), finds_beside_loud([], 97)]

  if results.has(false) { panic("noise at the quiet end too often changed the tones") }
}

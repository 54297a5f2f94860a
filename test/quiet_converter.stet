// Counts from a converter that's so quiet that it rests on one reading, apart from a few strays.

import ./records { passes, readings, tones_in }
import ./signals { Wave, are_close }

const two_modes = [
  Wave { frequency: 0.1, decay_rate: 0.05, amplitude: 100.0 },
  Wave { frequency: 0.23, decay_rate: 0.05, amplitude: 100.0 },
]

const three_modes = [
  Wave { frequency: 0.012, decay_rate: 0.005, amplitude: 500.0 },
  Wave { frequency: 0.075, decay_rate: 0.01, amplitude: 250.0 },
  Wave { frequency: 0.21, decay_rate: 0.03, amplitude: 125.0 },
]

fn finds_in_faint_noise(waves: [Wave], size: Size) -> Bool {
  passes("{waves.size} modes in noise of 0.15", 97, 100, rng => {
    are_close(tones_in(readings(edit rng, waves, size, 0.15, x => x.round())), waves)
  })
}

fn main() {
  results = [
    finds_in_faint_noise(two_modes, 4000),
    finds_in_faint_noise(three_modes, 10_000),
    finds_in_faint_noise([], 4000),
  ]

  if results.has(false) { panic("stray counts too often changed the tones") }
}

// Long records of counts, with `noise` set to a step, as the README advises.

import math { tau }
import tones { Options }
import ./records { Wave, are_close, has_close, passes, readings, tones_in }

const one_step = Options { noise: 1.0 }

fn ringing(size: Size) -> Wave {
  Wave { frequency: 0.8 / tau, decay_rate: 15.0 / F64(size), amplitude: 900.0 }
}

fn gives_its_waves(waves: [Wave], size: Size) -> Bool {
  passes("{waves.size} waves in {size} counts", 1, 1, rng => {
    are_close(tones_in(readings(edit rng, waves, size, 0.0, x => x.round()), one_step), waves)
  })
}

fn finds_faint_tone(strong: Wave, noise: F64) -> Bool {
  faint = Wave { frequency: 2.0 / tau, amplitude: 0.2 }
  passes("a fifth of a step in noise of {noise}", 9, 10, rng => {
    found = tones_in(readings(edit rng, [strong, faint], 50_000, noise, x => x.round()), one_step)
    found.size == 2
      and has_close(found, strong)
      and found[1].frequency.is_near(faint.frequency, 0.01 * faint.frequency)
      and found[1].amplitude.is_near(faint.amplitude, 0.3 * faint.amplitude)
  })
}

fn main() {
  small = Wave { frequency: 2.0 / tau, decay_rate: 0.0003, amplitude: 3.0 }
  results = [
    gives_its_waves([ringing(50_000)], 50_000),
    gives_its_waves([ringing(100_000)], 100_000),
    gives_its_waves([ringing(50_000), small], 50_000),
    finds_faint_tone(ringing(50_000), 1.0),

    // This ringing is still loud when the record ends, so it carries the faint tone across steps.
    finds_faint_tone(ringing(500_000), 0.01),
  ]

  if results.has(false) { panic("with the noise given, counts gave the wrong tones") }
}

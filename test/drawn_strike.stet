// Draws noisy records of a struck beam that begin before the strike, and counts those that give its
// strike and its three modes.

import math { tau }
import tones { Analysis, Options }
import ./records { passes }

const interval = 0.001  // In seconds.

fn beam_at(time: F64) -> F64 {
  if time < 0.0 { return 0.0 }

  2.0 * (-0.8 * time).exp() * (tau * 12.0 * time).sin()
    + (-4.0 * time).exp() * (tau * 75.0 * time).sin()
    + 0.5 * (-12.0 * time).exp() * (tau * 210.0 * time).sin()
}

fn is_right(analysis: Analysis) -> Bool {
  analysis.start == 216
    and analysis.tones.size == 3
    and [12.0, 75.0, 210.0].all(
      mode => analysis.tones.any(tone => tone.frequency.is_near(mode, 0.1))
    )
}

fn main() {
  is_often_right = passes("the strike and three modes", 97, 100, rng => {
    samples = List.filled_by(2000, n => beam_at(F64(n - 200) * interval) + 0.01 * rng.normal())
    is_right(tones.analyze(samples, interval, Options { start_at_strike: true }))
  })

  if not is_often_right { panic("too many records gave the wrong start or tones") }
}

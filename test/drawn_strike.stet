// Draws noisy records of a struck beam that begin before the strike, and counts those that give its
// strike and its three modes.

import math { tau }
import random
import tones { Analysis, Options }

const interval = 0.001  // In seconds.

fn beam_at(time: F64) -> F64 {
  if time < 0.0 { return 0.0 }

  2.0 * (-0.8 * time).exp() * (tau * 12.0 * time).sin()
    + (-4.0 * time).exp() * (tau * 75.0 * time).sin()
    + 0.5 * (-12.0 * time).exp() * (tau * 210.0 * time).sin()
}

fn is_right(analysis: Analysis) -> Bool {
  analysis.start == 216
    and analysis.tones.size == 3
    and [12.0, 75.0, 210.0].all(
      mode => analysis.tones.any(tone => tone.frequency.is_near(mode, 0.1))
    )
}

fn main() {
  var rng = random.new(1), right_count = 0
  for _ in 0..100 {
    samples = List.filled_by(2000, n => beam_at(F64(n - 200) * interval) + 0.01 * rng.normal())
    if is_right(tones.analyze(samples, interval, Options { start_at_strike: true })) {
      right_count += 1
    }
  }

  Console.print("{right_count} of 100 records gave the strike and the three modes")
  if right_count < 97 { panic("too many records gave the wrong start or tones") }
}

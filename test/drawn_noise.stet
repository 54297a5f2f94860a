// Draws one real tone that's near the edge of what white noise hides, and counts the records in
// which an oscillation comes back as a plain exponential, or the other way around.

import math { tau }
import random
import tones { Options }
import ./signals { Wave, real_samples }

const record_count = 3000

// Of the records in which a tone is found, 1 in 200 may get the wrong kind.
fn passes(oscillates: Bool, noise: F64?) -> Bool {
  var rng = random.new(1), found_count = 0, wrong_count = 0
  for _ in 0..record_count {
    size = rng.between(40, 150)
    frequency = if oscillates { 0.05 + 0.4 * rng.float() } else { 0.0 }
    phase = if oscillates { tau * rng.float() } else { 0.0 }
    decay_rate = (2.0 + 10.0 * rng.float()) / F64(size)

    // The edge is at about 10 of these units for an oscillation, and 5 for an exponential.
    amplitude = decay_rate * F64(size).sqrt() * (3.0 + 12.0 * rng.float())
    wave = Wave { frequency, decay_rate, amplitude, phase }
    samples = real_samples([wave], size, 1.0).map(x => x + rng.normal())

    [tone, ..] = tones.analyze(samples, 1.0, Options { noise }).tones else continue
    found_count += 1
    if (0.0 < tone.frequency < 0.5) != oscillates { wrong_count += 1 }
  }

  kind = if oscillates { "oscillations" } else { "exponentials" }
  level = if noise is none { "estimated" } else { "given" }
  Console.print("{kind} in {level} noise: {found_count} found, {wrong_count} of the wrong kind")
  4 * found_count >= record_count and 200 * wrong_count <= found_count
}

fn main() {
  results = [passes(true, none), passes(true, 1.0), passes(false, none), passes(false, 1.0)]
  if results.has(false) { panic("too many tones were lost, or were of the wrong kind") }
}

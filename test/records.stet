// Draws records at random for the scripts, and counts those that come out right. Time is counted in
// samples.

import math { tau }
import random { Rng }
import tones { Complex, Options, Tone }
import ./signals { Wave, complex_samples, map_parts }

// Returns a wave that grows as this one fades, and reaches its amplitude where the fitted samples
// end.
pub fn reversed(wave: Wave, size: Size) -> Wave {
  amplitude = wave.amplitude * (-0.9 * wave.decay_rate * F64(size)).exp()
  Wave { ..wave, decay_rate: -wave.decay_rate, amplitude }
}

// Each power of ten is as likely as any other.
pub fn spread(edit rng: Rng, low: F64, high: F64) -> F64 { low * (high / low).pow(rng.float()) }

// Each part gets white noise of this deviation, and is then read.
pub fn readings(
  edit rng: Rng,
  waves: [Wave],
  size: Size,
  noise: F64,
  reading_of: fn(F64) -> F64,
) -> List<Complex> {
  map_parts(complex_samples(waves, size, 1.0), x => reading_of(x + noise * rng.normal()))
}

// A real record is the samples' real parts.
pub fn tones_in(
  samples: [Complex],
  options: Options = Options {},
  is_real: Bool = true,
) -> List<Tone> {
  if is_real {
    return tones.analyze(samples.map(z => z.re), 1.0, options).tones
  }

  tones.analyze_complex(samples, 1.0, options).tones
}

// Whether a tone is within the width of the wave's peak in a spectrum.
pub fn has_match(found: [Tone], wave: Wave, size: Size) -> Bool {
  found.any(tone => {
    distance = (tau * (tone.frequency - wave.frequency)).hypot(tone.decay_rate - wave.decay_rate)
    distance <= max(wave.decay_rate.abs(), 3.0 / F64(size))
  })
}

// Tries `count` records, and returns whether at least `wanted` of them came out right.
pub fn passes(
  name: Str,
  wanted: Size,
  count: Size,
  is_right: fn(edit Rng) -> Bool fails tones.Problem,
) -> Bool {
  var rng = random.new(1), right_count = 0
  for _ in 0..count {
    if is_right(edit rng) { right_count += 1 }
  }

  Console.print("{name}: {right_count} of {count} were right")
  right_count >= wanted
}

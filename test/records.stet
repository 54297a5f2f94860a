// Draws records at random for the scripts, and counts those that come out right. Time is counted in
// samples.

import math { tau }
import random { Rng }
import tones { Complex, Options, Tone }
import ./signals { Wave, complex_samples, map_parts }

// Returns a wave that grows as this one fades, and reaches its amplitude where the fitted samples
// end.
pub fn reversed(wave: Wave, size: Size) -> Wave {
  amplitude = wave.amplitude * (-0.9 * wave.decay_rate * F64(size)).exp()
  Wave { ..wave, decay_rate: -wave.decay_rate, amplitude }
}

// Each power of ten is as likely as any other.
pub fn spread(edit rng: Rng, low: F64, high: F64) -> F64 { low * (high / low).pow(rng.float()) }

// Each part gets white noise of this deviation, and is then read.
pub fn readings(
  edit rng: Rng,
  waves: [Wave],
  size: Size,
  noise: F64,
  reading_of: fn(F64) -> F64,
) -> List<Complex> {
  map_parts(complex_samples(waves, size, 1.0), x => reading_of(x + noise * rng.normal()))
}

// A real record is the samples' real parts.
pub fn tones_in(
  samples: [Complex],
  options: Options = Options {},
  is_real: Bool = true,
) -> List<Tone> {
  if is_real {
    return tones.analyze(samples.map(z => z.re), 1.0, options).tones
  }

  tones.analyze_complex(samples, 1.0, options).tones
}

// How far apart their peaks are in a spectrum, in radians for each sample.
pub fn distance(tone: Tone, wave: Wave) -> F64 {
  (tau * (tone.frequency - wave.frequency)).hypot(tone.decay_rate - wave.decay_rate)
}

// Whether the tone is within the width of the wave's peak, in the spectrum of a record of this
// size.
fn is_match(tone: Tone, wave: Wave, size: Size) -> Bool {
  distance(tone, wave) <= max(wave.decay_rate.abs(), 3.0 / F64(size))
}

pub fn has_match(found: [Tone], wave: Wave, size: Size) -> Bool {
  found.any(tone => is_match(tone, wave, size))
}

pub fn are_matches(found: [Tone], waves: [Wave], size: Size) -> Bool {
  found.size == waves.size and waves.all(wave => has_match(found, wave, size))
}

// Counts the records that were tried, and those that went wrong in each way.
pub data Tally { tried: Int = 0, false_tones: Int = 0, lost_tones: Int = 0 }

// The record was made from `waves`, and plainly shows those in `shown`.
pub fn Tally.add(edit self, found: [Tone], waves: [Wave], shown: [Wave], size: Size) {
  @tried += 1
  has_other = found.any(tone => not waves.any(wave => is_match(tone, wave, size)))
  if has_other or found.size > waves.size { @false_tones += 1 }
  if shown.any(wave => not has_match(found, wave, size)) { @lost_tones += 1 }
}

// Each mistake may happen in 1 record of 100.
pub fn Tally.passes(self, name: Str) -> Bool {
  Console.print("{name}: of {@tried}, {@false_tones} got a false tone and {@lost_tones} lost one")
  100 * max(@false_tones, @lost_tones) <= @tried
}

// White noise on a level may give tones in 2 records of 1,000. The README says about 1.
pub fn has_few_false_alarms(size: Size, level: F64 = 0.0, options: Options = Options {}) -> Bool {
  var rng = random.new(size), false_alarms = 0
  for _ in 0..5000 {
    samples = List.filled_by(size, _ => level + rng.normal())
    if not tones.analyze(samples, 1.0, options).tones.is_empty() { false_alarms += 1 }
  }

  Console.print("{false_alarms} of 5000 noise records of size {size} had tones")
  false_alarms <= 10
}

// Tries `count` records, and returns whether at least `wanted` of them came out right.
pub fn passes(
  name: Str,
  wanted: Size,
  count: Size,
  is_right: fn(edit Rng) -> Bool fails tones.Problem,
) -> Bool {
  var rng = random.new(1), right_count = 0
  for _ in 0..count {
    if is_right(edit rng) { right_count += 1 }
  }

  Console.print("{name}: {right_count} of {count} were right")
  right_count >= wanted
}

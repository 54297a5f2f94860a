// Makes records from known waves, and judges the tones that come back. The scripts share this.

import math { tau }
import random { Rng }
import tones { Complex, Options, Tone }

// Time is counted in samples.
pub data Wave { frequency: F64 = 0.0, decay_rate: F64 = 0.0, amplitude: F64, phase: F64 = 0.0 }

// Returns a wave that grows as this one fades, and reaches its amplitude where the fitted samples
// end.
pub fn Wave.reversed(self, size: Size) -> Wave {
  amplitude = @amplitude * (-0.9 * @decay_rate * F64(size)).exp()
  Wave { ..self, decay_rate: -@decay_rate, amplitude }
}

pub fn written_to(number: F64, digits: Int) -> F64 {
  if number == 0.0 { return 0.0 }
  step = F64(10).pow(number.abs().log10().floor() + 1.0 - F64(digits))
  (number / step).round() * step
}

// Each power of ten is as likely as any other.
pub fn spread(edit rng: Rng, low: F64, high: F64) -> F64 { low * (high / low).pow(rng.float()) }

// Each part gets white noise of this deviation, and is then read.
pub fn readings(
  edit rng: Rng,
  waves: [Wave],
  size: Size,
  noise: F64,
  reading_of: fn(F64) -> F64,
) -> List<Complex> {
  List.filled_by(size, n => {
    exact = math.sum_of(waves, wave => {
      envelope = wave.amplitude * (-wave.decay_rate * F64(n)).exp()
      Complex.polar(envelope, tau * wave.frequency * F64(n) + wave.phase)
    })

    Complex {
      re: reading_of(exact.re + noise * rng.normal()),
      im: reading_of(exact.im + noise * rng.normal()),
    }
  })
}

// A real record is the samples' real parts.
pub fn tones_in(
  samples: [Complex],
  options: Options = Options {},
  is_real: Bool = true,
) -> List<Tone> {
  if is_real {
    return tones.analyze(samples.map(z => z.re), 1.0, options).tones
  }

  tones.analyze_complex(samples, 1.0, options).tones
}

// The frequency has to be right to 1%, and the decay rate and the amplitude to the tolerance.
pub fn has_close(found: [Tone], wave: Wave, tolerance: F64 = 0.02) -> Bool {
  found.any(tone => {
    tone.frequency.is_near(wave.frequency, 0.01 * wave.frequency)
      and tone.decay_rate.is_near(wave.decay_rate, tolerance * wave.decay_rate)
      and tone.amplitude.is_near(wave.amplitude, tolerance * wave.amplitude)
  })
}

pub fn are_close(found: [Tone], waves: [Wave]) -> Bool {
  found.size == waves.size and waves.all(wave => has_close(found, wave))
}

// Whether a tone is within the width of the wave's peak in a spectrum.
pub fn has_match(found: [Tone], wave: Wave, size: Size) -> Bool {
  found.any(tone => {
    distance = (tau * (tone.frequency - wave.frequency)).hypot(tone.decay_rate - wave.decay_rate)
    distance <= max(wave.decay_rate.abs(), 3.0 / F64(size))
  })
}

// Tries `count` records, and returns whether at least `wanted` of them came out right.
pub fn passes(
  name: Str,
  wanted: Size,
  count: Size,
  is_right: fn(edit Rng) -> Bool fails tones.Problem,
) -> Bool {
  var rng = random.new(1), right_count = 0
  for _ in 0..count {
    if is_right(edit rng) { right_count += 1 }
  }

  Console.print("{name}: {right_count} of {count} were right")
  right_count >= wanted
}

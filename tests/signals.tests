// Makes signals from the README's formula, with none of the package's arithmetic.

import math { tau }
import random
import tones { Complex, Tone }

pub data Wave {
  frequency: F64 = 0.0,
  decay_rate: F64 = 0.0,
  amplitude: F64 = 1.0,
  phase: F64 = 0.0,
}

pub fn complex_samples(waves: [Wave], size: Size, interval: F64) -> List<Complex> {
  List.filled_by(size, n => {
    time = F64(n) * interval
    var re = 0.0, im = 0.0
    for wave in waves {
      envelope = wave.amplitude * (-wave.decay_rate * time).exp()
      re += envelope * (tau * wave.frequency * time + wave.phase).cos()
      im += envelope * (tau * wave.frequency * time + wave.phase).sin()
    }

    Complex { re, im }
  })
}

pub fn real_samples(waves: [Wave], size: Size, interval: F64) -> List<F64> {
  complex_samples(waves, size, interval).map(z => z.re)
}

pub fn with_noise(samples: [F64], deviation: F64, seed: Int) -> List<F64> {
  var rng = random.new(seed)
  samples.map(x => x + deviation * rng.normal())
}

// Whether the tones are these waves, in this order. The amplitude's tolerance is relative.
pub fn are_near(found: [Tone], waves: [Wave], tolerance: F64) -> Bool {
  if found.size != waves.size { return false }
  for k, wave in waves {
    if not is_near(found[k], wave, tolerance) { return false }
  }

  true
}

pub fn is_near(tone: Tone, wave: Wave, tolerance: F64) -> Bool {
  tone.frequency.is_near(wave.frequency, tolerance)
    and tone.decay_rate.is_near(wave.decay_rate, tolerance)
    and (tone.amplitude / wave.amplitude).is_near(1.0, tolerance)
    and ((tone.phase - wave.phase) / 2.0).sin().abs() <= tolerance / 2.0
}

// The number as it reads when it's written to this many significant digits.
pub fn written_to(number: F64, digits: Int) -> F64 {
  if number == 0.0 { return 0.0 }

  place = (number.abs().log10().floor().to_int() else panic("not finite")) + 1 - digits
  steps = (number / F64.from_decimal(1, place)).round().to_int() else panic("too small")
  F64.from_decimal(steps, place)
}

pub fn real_readings(waves: [Wave], size: Size, interval: F64, digits: Int) -> List<F64> {
  real_samples(waves, size, interval).map(x => written_to(x, digits))
}

pub fn complex_readings(waves: [Wave], size: Size, interval: F64, digits: Int) -> List<Complex> {
  complex_samples(waves, size, interval)
    .map(z => Complex { re: written_to(z.re, digits), im: written_to(z.im, digits) })
}

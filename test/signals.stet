// Makes signals from the README's formula, with none of the package's arithmetic, and compares the
// tones that come back with them. The tests and the scripts share this.

import math { tau }
import random
import tones { Complex, Tone }

pub data Wave {
  frequency: F64 = 0.0,
  decay_rate: F64 = 0.0,
  amplitude: F64 = 1.0,
  phase: F64 = 0.0,
}

pub fn Wave.envelope(self, time: F64) -> F64 { @amplitude * (-@decay_rate * time).exp() }

pub fn complex_samples(waves: [Wave], size: Size, interval: F64) -> List<Complex> {
  List.filled_by(size, n => {
    time = F64(n) * interval
    var re = 0.0, im = 0.0
    for wave in waves {
      envelope = wave.envelope(time)
      re += envelope * (tau * wave.frequency * time + wave.phase).cos()
      im += envelope * (tau * wave.frequency * time + wave.phase).sin()
    }

    Complex { re, im }
  })
}

pub fn real_samples(waves: [Wave], size: Size, interval: F64) -> List<F64> {
  complex_samples(waves, size, interval).map(z => z.re)
}

pub fn with_noise(samples: [F64], deviation: F64, seed: Int) -> List<F64> {
  var rng = random.new(seed)
  samples.map(x => x + deviation * rng.normal())
}

pub fn map_parts(samples: [Complex], change: fn(F64) -> F64) -> List<Complex> {
  samples.map(z => Complex { re: change(z.re), im: change(z.im) })
}

// Readings of a few significant digits reach the package in two ways, and it has to see the digits
// in both. This gives the float that's nearest to the decimal, as reading it from a file would.
pub fn written_to(number: F64, digits: Int) -> F64 {
  if number == 0.0 { return 0.0 }

  place = (number.abs().log10().floor().to_int() else panic("not finite")) + 1 - digits
  steps = (number / F64.from_decimal(1, place)).round().to_int() else panic("too small")
  F64.from_decimal(steps, place)
}

// This rounds as a user's own arithmetic would, so it may miss that float, as 4.5200000000000005
// does.
pub fn roughly_written_to(number: F64, digits: Int) -> F64 {
  if number == 0.0 { return 0.0 }
  to_step(number, digit_step(number, digits))
}

// What the last of this many significant digits is worth.
pub fn digit_step(number: F64, digits: Int) -> F64 {
  F64(10).pow(number.abs().log10().floor() + 1.0 - F64(digits))
}

pub fn to_step(number: F64, step: F64) -> F64 { (number / step).round() * step }

pub fn real_readings(waves: [Wave], size: Size, interval: F64, digits: Int) -> List<F64> {
  real_samples(waves, size, interval).map(x => written_to(x, digits))
}

pub fn complex_readings(waves: [Wave], size: Size, interval: F64, digits: Int) -> List<Complex> {
  map_parts(complex_samples(waves, size, interval), x => written_to(x, digits))
}

// Whether the tones are these waves, in this order. The amplitude's tolerance is relative.
pub fn are_near(found: [Tone], waves: [Wave], tolerance: F64) -> Bool {
  if found.size != waves.size { return false }
  for k, wave in waves {
    if not is_near(found[k], wave, tolerance) { return false }
  }

  true
}

pub fn is_near(tone: Tone, wave: Wave, tolerance: F64) -> Bool {
  tone.frequency.is_near(wave.frequency, tolerance)
    and tone.decay_rate.is_near(wave.decay_rate, tolerance)
    and (tone.amplitude / wave.amplitude).is_near(1.0, tolerance)
    and ((tone.phase - wave.phase) / 2.0).sin().abs() <= tolerance / 2.0
}

// Whether the tones are these waves, in any order and with any phases.
pub fn are_close(found: [Tone], waves: [Wave]) -> Bool {
  found.size == waves.size and waves.all(wave => has_close(found, wave))
}

// The frequency has to be right to 1%, and the decay rate and the amplitude to the tolerance, which
// is relative too.
pub fn has_close(found: [Tone], wave: Wave, tolerance: F64 = 0.02) -> Bool {
  found.any(tone => {
    tone.frequency.is_near(wave.frequency, 0.01 * wave.frequency.abs())
      and tone.decay_rate.is_near(wave.decay_rate, tolerance * wave.decay_rate)
      and tone.amplitude.is_near(wave.amplitude, tolerance * wave.amplitude)
  })
}

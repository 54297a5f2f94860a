// Draws signals that are read to a fixed step until they settle, and counts the records whose tones
// aren't the signal's own.

import math { tau }
import random { Rng }
import tones { Complex, Tone }

table Kind          | fewest_samples: Size | most_samples: Size {
  long_ringing      | 1000                 | 4000
  written_counts    | 80                   | 1000
  ringing_on_stairs | 1000                 | 4000
}

// Time is counted in samples, and amplitudes in steps.
data Wave { frequency: F64, decay_rate: F64, amplitude: F64, phase: F64 }

// The tones are far apart, and many steps high, so the readings show each of them plainly.
fn draw_ringing(edit rng: Rng, size: Size) -> List<Wave> {
  List.filled_by(rng.between(1, 3), k => Wave {
    frequency: 0.16 * (F64(k) + 0.3 + 0.5 * rng.float()),
    decay_rate: (9.0 + 9.0 * rng.float()) / F64(size),
    amplitude: 30.0 * F64(30).pow(rng.float()),
    phase: tau * rng.float(),
  })
}

// A slow exponential settles at an offset, and a tone of 10 steps or more rings at its start.
fn draw_settling(edit rng: Rng, size: Size) -> List<Wave> {
  offset = Wave {
    frequency: 0.0,
    decay_rate: 0.0,
    amplitude: 20.0 + 200.0 * rng.float(),
    phase: 0.0,
  }

  slow = Wave {
    ..offset,
    decay_rate: (6.0 + 12.0 * rng.float()) / F64(size),
    amplitude: 100.0 + 600.0 * rng.float(),
  }

  ringing = Wave {
    frequency: 0.05 + 0.4 * rng.float(),
    decay_rate: (20.0 + 40.0 * rng.float()) / F64(size),
    amplitude: 10.0 + 30.0 * rng.float(),
    phase: tau * rng.float(),
  }

  [offset, slow, ringing]
}

fn analyze(waves: [Wave], size: Size, is_real: Bool, reading_of: fn(F64) -> F64) -> List<Tone> {
  readings = List.filled_by(size, n => {
    exact = math.sum_of(waves, wave => {
      envelope = wave.amplitude * (-wave.decay_rate * F64(n)).exp()
      Complex.polar(envelope, tau * wave.frequency * F64(n) + wave.phase)
    })

    Complex { re: reading_of(exact.re.round()), im: reading_of(exact.im.round()) }
  })

  if is_real { return tones.analyze(readings.map(z => z.re), 1.0).tones }
  tones.analyze_complex(readings, 1.0).tones
}

fn written_to(number: F64, digits: Int) -> F64 {
  if number == 0.0 { return 0.0 }
  step = F64(10).pow(number.abs().log10().floor() + 1.0 - F64(digits))
  (number / step).round() * step
}

// Whether the tone is within the width of the wave's peak in a spectrum.
fn is_match(tone: Tone, wave: Wave, size: Size) -> Bool {
  distance = (tau * (tone.frequency - wave.frequency)).hypot(tone.decay_rate - wave.decay_rate)
  distance <= max(wave.decay_rate, 3.0 / F64(size))
}

const record_count = 400

// Each mistake may happen in 1 record of 100.
fn passes(kind: Kind) -> Bool {
  var rng = random.new(Int(kind)), false_tones = 0, lost_tones = 0
  for _ in 0..record_count {
    size = rng.between(kind.fewest_samples, kind.most_samples)
    waves = if kind == :ringing_on_stairs {
      draw_settling(edit rng, size)
    } else {
      draw_ringing(edit rng, size)
    }

    step = if rng.chance(0.3) { 1.0 } else { F64(1e-6).pow(rng.float()) }
    digits = rng.between(3, 8)
    found = analyze(waves, size, rng.chance(0.6), count => {
      if kind == :written_counts { written_to(count * step, digits) } else { count * step }
    })

    has_stray = found.any(tone => not waves.any(wave => is_match(tone, wave, size)))
    if has_stray or found.size > waves.size { false_tones += 1 }
    if waves.any(wave => not found.any(tone => is_match(tone, wave, size))) { lost_tones += 1 }
  }

  Console.print(
    "{kind.name}: of {record_count}, {false_tones} got a false tone and {lost_tones} lost one"
  )
  100 * max(false_tones, lost_tones) <= record_count
}

fn main() {
  failed = Kind.all.filter(kind => not passes(kind))
  if not failed.is_empty() { panic("too many mistakes in {failed}") }
}

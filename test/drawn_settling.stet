// Draws signals that settle on a baseline, reads them in several ways, and counts the records whose
// tones aren't the signal's own.

import math { tau }
import random { Rng }
import tones { Baseline, Complex, Options, Tone }

type Kind = exact | digits | fixed_step | counts | faint_noise

// Time is counted in samples.
data Wave { frequency: F64, decay_rate: F64, amplitude: F64, phase: F64 }

data Record { level: Complex, waves: List<Wave>, readings: List<Complex>, is_real: Bool }

// Each power of ten is as likely as any other.
fn spread(edit rng: Rng, low: F64, high: F64) -> F64 { low * (high / low).pow(rng.float()) }

fn rounded(number: F64, step: F64) -> F64 { (number / step).round() * step }

fn Kind.read(self, edit rng: Rng, number: F64) -> F64 {
  match self {
    :exact => number
    :digits => rounded(number, F64(10).pow(number.abs().log10().floor() - 2.0))
    :fixed_step => rounded(number, 0.01)
    :counts => rounded(number, 5.0 / 1023.0)
    :faint_noise => rounded(number + 0.002 * rng.normal(), 0.01)
  }
}

// The level is seldom one that a reading can show, and the record may go on long after it's
// reached.
fn Record.draw(edit rng: Rng, kind: Kind) -> Record {
  size = spread(edit rng, 60.0, 1001.0).to_int_clamped(60, 1000)
  is_real = rng.chance(0.6)
  var level = Complex.polar(
    spread(edit rng, 0.001, if kind == :exact { 1e9 } else { 4.0 }),
    tau * rng.float(),
  )
  if is_real { level.im = 0.0 }

  lifetimes = spread(edit rng, 2.0, 30.0)
  waves = List.filled_by(rng.between(1, 2), k => {
    is_plain = k == 0 and rng.chance(0.6)
    Wave {
      frequency: if is_plain { 0.0 } else { 0.24 * (F64(k) + 0.3 + 0.5 * rng.float()) },
      decay_rate: lifetimes * (0.5 + 0.5 * rng.float()) / F64(size),
      amplitude: spread(edit rng, 1.0, 6.0),
      phase: if is_plain and is_real { 0.0 } else { tau * rng.float() },
    }
  })

  readings = List.filled_by(size, n => {
    exact = level + math.sum_of(waves, wave => {
      envelope = wave.amplitude * (-wave.decay_rate * F64(n)).exp()
      Complex.polar(envelope, tau * wave.frequency * F64(n) + wave.phase)
    })

    Complex { re: kind.read(edit rng, exact.re), im: kind.read(edit rng, exact.im) }
  })

  Record { level, waves, readings, is_real }
}

fn Record.analyze(self, baseline: Baseline) -> List<Tone> {
  if @is_real {
    return tones.analyze(@readings.map(z => z.re), 1.0, Options { baseline }).tones
  }

  tones.analyze_complex(@readings, 1.0, Options { baseline }).tones
}

// Whether the tone is within the width of the wave's peak in a spectrum.
fn Record.is_match(self, tone: Tone, wave: Wave) -> Bool {
  distance = (tau * (tone.frequency - wave.frequency)).hypot(tone.decay_rate - wave.decay_rate)
  distance <= wave.decay_rate
}

fn Record.gives_its_waves(self, baseline: Baseline) -> Bool {
  found = @analyze(baseline)
  found.size == @waves.size and @waves.all(wave => found.any(tone => @is_match(tone, wave)))
}

const record_count = 500

// Each choice of baseline may go wrong in 1 record of 100.
fn passes(kind: Kind) -> Bool {
  var rng = random.new(Int(kind))
  records = List.filled_by(record_count, _ => Record.draw(edit rng, kind))
  given = records.count(record => not record.gives_its_waves(:given_complex(record.level)))
  estimated = records.count(record => not record.gives_its_waves(:estimated))
  Console.print(
    "{kind.name}: of {record_count}, {given} given and {estimated} estimated were wrong"
  )
  100 * max(given, estimated) <= record_count
}

fn main() {
  failed = Kind.all.filter(kind => not passes(kind))
  if not failed.is_empty() { panic("too many mistakes in {failed}") }
}

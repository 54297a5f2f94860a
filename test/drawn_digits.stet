// Draws signals of one to three tones, writes them to a few significant digits, and counts the
// records that get a false tone and those that lose a tone which the readings plainly show.

import math { tau }
import random { Rng }
import tones { Complex, Tone }

type Kind = ordinary | fading_and_growing | steep | faint | periodic | noisy | changing_range

// Time is counted in samples.
data Wave { frequency: F64, decay_rate: F64, amplitude: F64, phase: F64 }

fn Wave.envelope(self, n: Int) -> F64 { @amplitude * (-@decay_rate * F64(n)).exp() }

data Record { kind: Kind, waves: List<Wave>, size: Size, digits: Int, is_real: Bool, noise: F64 }

// Each power of ten is as likely as any other.
fn spread(edit rng: Rng, low: F64, high: F64) -> F64 { low * (high / low).pow(rng.float()) }

fn Record.draw(edit rng: Rng, kind: Kind, digits: Int) -> Record {
  size = spread(edit rng, 40.0, 1001.0).to_int_clamped(40, 1000)
  is_real = rng.chance(0.6)
  direction = if rng.chance(0.3) { -1.0 } else { 1.0 }
  scale = spread(edit rng, 1e-30, 1e30)
  last_digit = F64(10).powi(-digits)
  period = F64(rng.between(20, 25))

  waves = List.filled_by(rng.between(1, 3), k => {
    var frequency = if k == 0 and rng.chance(0.3) { 0.0 } else { 0.02 + 0.46 * rng.float() }
    var decay_rate = direction * 12.0 * rng.float() / F64(size)
    var peak = spread(edit rng, 0.1, 1.0)
    match kind {
      :ordinary | :noisy | :changing_range => {}
      :fading_and_growing => if rng.chance(0.5) { decay_rate = -decay_rate }
      :steep => decay_rate = direction * spread(edit rng, 0.005, 0.4)
      :faint => if k > 0 { peak = spread(edit rng, 0.001 * last_digit, 0.1) }
      :periodic => {
        frequency = F64(3 * k + rng.between(1, 3)) / period
        if k == 0 or rng.chance(0.5) { decay_rate = 0.0 }
      }
    }

    Wave {
      frequency: if is_real or rng.chance(0.5) { frequency } else { -frequency },
      decay_rate,
      amplitude: scale * peak * min(1.0, (0.9 * decay_rate * F64(size)).exp()),
      phase: if is_real and frequency == 0.0 { 0.0 } else { tau * rng.float() },
    }
  })

  noise = if kind == :noisy { scale * last_digit * spread(edit rng, 1e-4, 10.0) } else { 0.0 }
  Record { kind, waves, size, digits, is_real, noise }
}

fn Record.step_at(self, number: F64) -> F64 {
  F64(10).pow(number.abs().log10().floor() + 1.0 - F64(@digits))
}

// As in a user's own arithmetic, this may miss the float that's nearest to the decimal.
fn Record.read(self, edit rng: Rng, exact: F64) -> F64 {
  var number = exact + @noise * rng.normal()
  if number == 0.0 { return 0.0 }

  // Such a meter shows one more digit after a leading 1, and the README says to round that away.
  if @kind == :changing_range
      and number.abs() / @step_at(number) < 2.0 * F64(10).powi(@digits - 1) {
    number = rounded(number, @step_at(number) / 10.0)
  }

  rounded(number, @step_at(number))
}

fn rounded(number: F64, step: F64) -> F64 { (number / step).round() * step }

fn Record.analyze(self, edit rng: Rng) -> List<Tone> {
  readings = List.filled_by(@size, n => {
    exact = math.sum_of(@waves, wave => {
      Complex.polar(wave.envelope(n), tau * wave.frequency * F64(n) + wave.phase)
    })

    Complex { re: @read(edit rng, exact.re), im: @read(edit rng, exact.im) }
  })

  if @is_real { return tones.analyze(readings.map(z => z.re), 1.0).tones }
  tones.analyze_complex(readings, 1.0).tones
}

// Whether the tone is within the width of the wave's peak in a spectrum.
fn Record.is_match(self, tone: Tone, wave: Wave) -> Bool {
  distance = (tau * (tone.frequency - wave.frequency)).hypot(tone.decay_rate - wave.decay_rate)
  distance <= max(wave.decay_rate.abs(), 3.0 / F64(@size))
}

// Whether the wave is five steps high, and well over the noise, in a fair part of the fitted
// samples.
fn Record.shows(self, wave: Wave) -> Bool {
  var clear = 0
  for n in 0..9 * @size / 10 {
    step = @step_at(math.sum_of(@waves, other => other.envelope(n)))
    if wave.envelope(n) > max(5.0 * step, 15.0 * @noise) { clear += 1 }
  }

  clear >= max(12, @size / 10)
}

const record_count = 600

// Each mistake may happen in 1 record of 100.
fn passes(kind: Kind) -> Bool {
  var rng = random.new(Int(kind)), false_tones = 0, lost_tones = 0
  for k in 0..record_count {
    digits = if k % 4 < 3 { 3 + k % 4 } else { rng.between(6, 10) }
    record = Record.draw(edit rng, kind, digits)
    found = record.analyze(edit rng)
    has_stray = found.any(tone => not record.waves.any(wave => record.is_match(tone, wave)))
    if has_stray or found.size > record.waves.size { false_tones += 1 }

    shown = record.waves.filter(wave => record.shows(wave))
    if shown.any(wave => not found.any(tone => record.is_match(tone, wave))) { lost_tones += 1 }
  }

  Console.print(
    "{kind.name}: of {record_count}, {false_tones} got a false tone and {lost_tones} lost one"
  )
  100 * max(false_tones, lost_tones) <= record_count
}

fn main() {
  failed = Kind.all.filter(kind => not passes(kind))
  if not failed.is_empty() { panic("too many mistakes in {failed}") }
}

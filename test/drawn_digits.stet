// Draws signals of one to three tones, writes them to a few significant digits, and counts the
// records that get a false tone and those that lose a tone which the readings plainly show.

import math { tau }
import random { Rng }
import tones { Tone }
import ./records { Tally, readings, spread, tones_in }
import ./signals { Wave, digit_step, roughly_written_to }

type Kind = ordinary | fading_and_growing | steep | faint | periodic | noisy | changing_range

data Record { kind: Kind, waves: List<Wave>, size: Size, digits: Int, is_real: Bool, noise: F64 }

fn Record.draw(edit rng: Rng, kind: Kind, digits: Int) -> Record {
  size = spread(edit rng, 40.0, 1001.0).to_int_clamped(40, 1000)
  is_real = rng.chance(0.6)
  direction = if rng.chance(0.3) { -1.0 } else { 1.0 }
  scale = spread(edit rng, 1e-30, 1e30)
  last_digit = F64(10).powi(-digits)
  period = F64(rng.between(20, 25))

  waves = List.filled_by(rng.between(1, 3), k => {
    var frequency = if k == 0 and rng.chance(0.3) { 0.0 } else { 0.02 + 0.46 * rng.float() }
    var decay_rate = direction * 12.0 * rng.float() / F64(size)
    var peak = spread(edit rng, 0.1, 1.0)
    match kind {
      :ordinary | :noisy | :changing_range => {}
      :fading_and_growing => if rng.chance(0.5) { decay_rate = -decay_rate }
      :steep => decay_rate = direction * spread(edit rng, 0.005, 0.4)
      :faint => if k > 0 { peak = spread(edit rng, 0.001 * last_digit, 0.1) }
      :periodic => {
        frequency = F64(3 * k + rng.between(1, 3)) / period
        if k == 0 or rng.chance(0.5) { decay_rate = 0.0 }
      }
    }

    Wave {
      frequency: if is_real or rng.chance(0.5) { frequency } else { -frequency },
      decay_rate,
      amplitude: scale * peak * min(1.0, (0.9 * decay_rate * F64(size)).exp()),
      phase: if is_real and frequency == 0.0 { 0.0 } else { tau * rng.float() },
    }
  })

  noise = if kind == :noisy { scale * last_digit * spread(edit rng, 1e-4, 10.0) } else { 0.0 }
  Record { kind, waves, size, digits, is_real, noise }
}

fn Record.read(self, number: F64) -> F64 {
  if @kind != :changing_range or number == 0.0 { return roughly_written_to(number, @digits) }

  // Such a meter shows one more digit after a leading 1, and the README says to round that away.
  step = digit_step(number, @digits)
  has_leading_one = number.abs() / step < 2.0 * F64(10).powi(@digits - 1)
  shown = if has_leading_one { signals.to_step(number, step / 10.0) } else { number }
  roughly_written_to(shown, @digits)
}

fn Record.analyze(self, edit rng: Rng) -> List<Tone> {
  tones_in(readings(edit rng, @waves, @size, @noise, x => @read(x)), is_real: @is_real)
}

// Whether the wave is five steps high, and well over the noise, in a fair part of the fitted
// samples.
fn Record.shows(self, wave: Wave) -> Bool {
  var clear = 0
  for n in 0..9 * @size / 10 {
    step = digit_step(math.sum_of(@waves, other => other.envelope(F64(n))), @digits)
    if wave.envelope(F64(n)) > max(5.0 * step, 15.0 * @noise) { clear += 1 }
  }

  clear >= max(12, @size / 10)
}

const record_count = 600

fn passes(kind: Kind) -> Bool {
  var rng = random.new(Int(kind)), tally = Tally {}
  for k in 0..record_count {
    digits = if k % 4 < 3 { 3 + k % 4 } else { rng.between(6, 10) }
    record = Record.draw(edit rng, kind, digits)
    shown = record.waves.filter(wave => record.shows(wave))
    tally.add(record.analyze(edit rng), record.waves, shown, record.size)
  }

  tally.passes(kind.name)
}

fn main() {
  failed = Kind.all.filter(kind => not passes(kind))
  if not failed.is_empty() { panic("too many mistakes in {failed}") }
}

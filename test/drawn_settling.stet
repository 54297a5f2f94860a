// Draws signals that settle on a baseline, reads them in several ways, and counts the records whose
// tones aren't the signal's own.

import math { tau }
import random { Rng }
import tones { Baseline, Complex, Options }
import ./records { distance, spread, tones_in }
import ./signals { Wave, complex_samples, map_parts, roughly_written_to, to_step }

type Kind = exact | digits | fixed_step | counts | faint_noise

data Record { level: Complex, waves: List<Wave>, readings: List<Complex>, is_real: Bool }

fn Kind.read(self, edit rng: Rng, number: F64) -> F64 {
  match self {
    :exact => number
    :digits => roughly_written_to(number, 3)
    :fixed_step => to_step(number, 0.01)
    :counts => to_step(number, 5.0 / 1023.0)
    :faint_noise => to_step(number + 0.002 * rng.normal(), 0.01)
  }
}

// The level is seldom one that a reading can show, and the record may go on long after it's
// reached.
fn Record.draw(edit rng: Rng, kind: Kind) -> Record {
  size = spread(edit rng, 60.0, 1001.0).to_int_clamped(60, 1000)
  is_real = rng.chance(0.6)
  var level = Complex.polar(
    spread(edit rng, 0.001, if kind == :exact { 1e9 } else { 4.0 }),
    tau * rng.float(),
  )
  if is_real { level.im = 0.0 }

  lifetimes = spread(edit rng, 2.0, 30.0)
  waves = List.filled_by(rng.between(1, 2), k => {
    is_plain = k == 0 and rng.chance(0.6)
    Wave {
      frequency: if is_plain { 0.0 } else { 0.24 * (F64(k) + 0.3 + 0.5 * rng.float()) },
      decay_rate: lifetimes * (0.5 + 0.5 * rng.float()) / F64(size),
      amplitude: spread(edit rng, 1.0, 6.0),
      phase: if is_plain and is_real { 0.0 } else { tau * rng.float() },
    }
  })

  exact =
    complex_samples(waves, size, 1.0).map(z => Complex { re: level.re + z.re, im: level.im + z.im })
  Record { level, waves, readings: map_parts(exact, x => kind.read(edit rng, x)), is_real }
}

// This is tighter than `records.are_matches`, which lets a peak be as wide as 3 over the record's
// size. A wave here may fade more slowly than that, and a wrong baseline shows as an error in its
// rate, which so wide a match would let through.
fn Record.gives_its_waves(self, baseline: Baseline) -> Bool {
  found = tones_in(@readings, Options { baseline }, @is_real)
  found.size == @waves.size
    and @waves.all(wave => found.any(tone => distance(tone, wave) <= wave.decay_rate))
}

const record_count = 500

// Each choice of baseline may go wrong in 1 record of 100.
fn passes(kind: Kind) -> Bool {
  var rng = random.new(Int(kind))
  records = List.filled_by(record_count, _ => Record.draw(edit rng, kind))
  given = records.count(record => not record.gives_its_waves(:given_complex(record.level)))
  estimated = records.count(record => not record.gives_its_waves(:estimated))
  Console.print(
    "{kind.name}: of {record_count}, {given} given and {estimated} estimated were wrong"
  )
  100 * max(given, estimated) <= record_count
}

fn main() {
  failed = Kind.all.filter(kind => not passes(kind))
  if not failed.is_empty() { panic("too many mistakes in {failed}") }
}

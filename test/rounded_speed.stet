// A long rounded record may take at most three times as long as the same record unrounded.

import math { tau }
import random { Rng }
import tones { Complex }
import ./records { readings, spread, tones_in }
import ./signals { Wave, are_close, roughly_written_to }

data Record { waves: List<Wave>, size: Size, noise: F64 = 0.0 }

// The waves fade to under a count, in noise that's anywhere from far under a count to a few.
fn Record.draw(edit rng: Rng) -> Record {
  size = 30_000
  waves = List.filled_by(rng.between(1, 4), k => Wave {
    frequency: 0.12 * (F64(k) + 0.3 + 0.5 * rng.float()),
    decay_rate: spread(edit rng, 10.0, 40.0) / F64(size),
    amplitude: spread(edit rng, 100.0, 900.0),
    phase: tau * rng.float(),
  })

  Record { waves, size, noise: spread(edit rng, 0.0001, 3.0) }
}

fn Record.read(self, reading_of: fn(F64) -> F64) -> List<Complex> {
  var rng = random.new(1)
  readings(edit rng, @waves, @size, @noise, reading_of)
}

fn Record.seconds_for(self, samples: [Complex]) -> F64 {
  start = Clock.monotonic()
  if not are_close(tones_in(samples), @waves) { panic("a long record gave the wrong tones") }
  (Clock.monotonic() - start).float_seconds()
}

fn Record.is_fast(self, name: Str, reading_of: fn(F64) -> F64) -> Bool {
  (exact, rounded) = (@read(x => x), @read(reading_of))

  // The best of several tries leaves out the moments when the machine was busy.
  var exact_seconds = F64.infinity(), seconds = F64.infinity()
  for _ in 0..4 {
    exact_seconds = min(exact_seconds, @seconds_for(exact))
    seconds = min(seconds, @seconds_for(rounded))
    if seconds <= 3.0 * exact_seconds { break }
  }

  Console.print("{@size} {name} took {(seconds / exact_seconds).to_fixed(1)} times as long")
  seconds <= 3.0 * exact_seconds
}

fn main() {
  counts = Wave { frequency: 0.8 / tau, decay_rate: 0.00015, amplitude: 900.0 }
  volts = Wave { frequency: 0.8 / tau, decay_rate: 0.0001, amplitude: 5.0 }
  var results: List<Bool> = [
    Record { waves: [counts], size: 100_000 }.is_fast("counts", x => x.round()),
    Record { waves: [volts], size: 100_000, noise: 0.001 }.is_fast(
      "readings",
      x => roughly_written_to(x, 3),
    ),
  ]

  var rng = random.new(1)
  for _ in 0..10 {
    record = Record.draw(edit rng)
    results.push(record.is_fast("counts", x => x.round()))
    results.push(record.is_fast("readings", x => roughly_written_to(x, 3)))
  }

  if results.has(false) { panic("a rounded record was slow") }
}

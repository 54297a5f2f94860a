// Draws counts that have a quiet stretch, and adds a few stray counts anywhere in it. Each tone
// that the record gave without them has to be found with them.

import math { tau }
import random { Rng }
import tones { Complex, Options }
import ./records { has_match, passes, readings, spread, tones_in }
import ./signals { Wave, roughly_written_to }

type Kind = ringing | swelling | ringing_on_stairs | written_counts

// Amplitudes are in steps.
fn Kind.draw(self, edit rng: Rng, size: Size) -> List<Wave> {
  ringing = List.filled_by(rng.between(1, 3), k => Wave {
    frequency: 0.16 * (F64(k) + 0.3 + 0.5 * rng.float()),
    decay_rate: spread(edit rng, 20.0 / F64(size), 0.1),
    amplitude: spread(edit rng, 15.0, if self == :written_counts { 30_000.0 } else { 400.0 }),
    phase: tau * rng.float(),
  })

  match self {
    :ringing | :written_counts => ringing
    :swelling => ringing.map(wave => records.reversed(wave, size))
    :ringing_on_stairs => [ringing[0], Wave { decay_rate: 12.0 / F64(size), amplitude: 300.0 }]
  }
}

// A count is quiet if it's in a run of 40 or more.
fn with_strays(edit rng: Rng, counts: [Complex]) -> List<Complex> {
  var quiet = List<Size>(), start = 0
  for run in counts.chunks_by(count => count) {
    if run.size >= 40 { quiet.extend(List.filled_by(run.size, n => start + n)) }
    start += run.size
  }

  var changed = copy counts
  for _ in 0..rng.between(1, 6) {
    at = rng.choice(quiet) else panic("the record has no quiet stretch")
    changed[at].re += F64(rng.between(1, 3)) * (if rng.chance(0.5) { 1.0 } else { -1.0 })
  }

  changed
}

fn keeps_its_tones(edit rng: Rng, kind: Kind) -> Bool {
  size = spread(edit rng, 200.0, 4000.0).to_int_clamped(200, 4000)
  waves = kind.draw(edit rng, size)
  counts = readings(edit rng, waves, size, 0.0, x => x.round())

  step = if rng.chance(0.5) { 1.0 } else { spread(edit rng, 1e-6, 1.0) }
  (level, options) = match rng.below(3) {
    0 => (0.0, Options {})
    1 => (512.0, Options { baseline: :estimated })
    else => (512.0, Options { baseline: :given(512.0 * step) })
  }

  is_real = rng.chance(0.7)
  digits = if kind == :written_counts { 3 } else { 16 }
  found = [counts, with_strays(edit rng, counts)].map(record => {
    samples = record.map(z => Complex {
      re: roughly_written_to((level + z.re) * step, digits),
      im: roughly_written_to(z.im * step, digits),
    })

    tones_in(samples, options, is_real)
  })

  waves.all(wave => has_match(found[1], wave, size) or not has_match(found[0], wave, size))
}

fn main() {
  failed =
    Kind.all.filter(kind => not passes(kind.name, 300, 300, rng => keeps_its_tones(edit rng, kind)))
  if not failed.is_empty() { panic("stray counts cost a tone in {failed}") }
}

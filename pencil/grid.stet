// Readings that are a whole number of steps apart, and the false tones that their rounding makes.
//
// A wave's rounding error follows from the wave, so it can be worked out from the tones that have
// been found. That still works where a little noise keeps them from matching every reading.

import ../numeric/complex { Complex, Scalar }
import ../numeric/linear
import ../numeric/scale { largest_part, root_mean_square }
import ./hankel { Hankel }
import ./offset { Offset }

// In steps, as a root mean square. Any more takes enough noise to make the rounding white.
const most_scatter = 0.5

// In steps. Noise that's so faint doesn't reach this far, so a tone must be missing.
const farthest_miss = 2.5

// It's infinite if the samples are all equal.
pub fn least_change<T: Scalar>(samples: [T]) -> F64 {
  var least = F64.infinity()
  for n in 1..samples.size {
    change = (samples[n] - samples[n - 1]).to_complex().abs()
    if change > 0.0 { least = min(least, change) }
  }

  least
}

// A step that was measured from written readings is a little off, so only small changes show it.
pub fn fits_small_changes<T: Scalar>(samples: [T], step: F64) -> Bool {
  changes_are_whole(samples, step, under: 8.0)
}

pub fn fits_all_changes<T: Scalar>(samples: [T], step: F64) -> Bool {
  changes_are_whole(samples, step, under: F64.infinity())
}

// Whether each change of under this many steps is a whole number of them.
fn changes_are_whole<T: Scalar>(samples: [T], step: F64, under: F64) -> Bool {
  for n in 1..samples.size {
    steps = (samples[n] - samples[n - 1]).to_complex() / step
    if steps.abs() < under and past_whole(steps).abs() > 0.1 { return false }
  }

  true
}

// Whether rounding the tones found so far would make most of their misses along a singular vector.
pub fn explains<T: Scalar>(vector: [T], misses: [T], step: F64, offset: Offset) -> Bool {
  require misses.size > offset.unknown_count()
  require vector.size == hankel.vector_size(misses.size, offset)

  in_steps = misses.map(miss => miss / step)
  scatter = root_mean_square(in_steps) / (if T.is_real() { 1.0 } else { F64(2).sqrt() })
  if scatter > most_scatter or largest_part(in_steps) > farthest_miss { return false }

  // Noise and other tones move a reading by whole steps, so the rest of each miss is the rounding.
  missed = Hankel<T>.new(in_steps, offset).along(vector)
  rounded = Hankel<T>.new(in_steps.map(miss => past_whole(miss)), offset).along(vector)
  linear.dot(missed, rounded).real() > linear.dot(missed, missed).real() / 2.0
}

// How far each part is past the nearest whole number.
fn past_whole<T: Scalar>(number: T) -> T {
  z = number.to_complex()
  T.from_complex(Complex { re: z.re - z.re.round(), im: z.im - z.im.round() })
}

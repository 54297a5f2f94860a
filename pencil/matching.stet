// Corrects the count of poles in readings that have a fixed step, by matching the poles' tones
// against the readings themselves. The singular values alone can't tell such rounding from a tone.

import math
import ../numeric/complex { Scalar }
import ../numeric/linear { Singular }
import ../numeric/scale { largest_part, midrange }
import ./grid
import ./hankel { vector_size }
import ./modes
import ./offset { Offset }
import ./patterns
import ./shift { are_alike }
import ./stairs
import ./steps { Steps }

// In steps. Rounding moves a reading by up to half of one, and the fit is a little off too.
const within_rounding = 0.75

// Each count that's tried against the readings takes a fit of the whole record.
const max_tries = 12

// Where ringing is about a step high, its rounding error rings with it, and in a long record stands
// above any white noise. So this returns the fewest poles that match repeating readings to within
// their rounding, or whose own rounding makes the next value. It's all of them if no fewer do.
pub fn fewest_needed<T: Scalar>(
  signal: [Singular<T>],
  samples: [T],
  offset: Offset,
  steps: Steps,
) -> Size {
  require samples.size > offset.unknown_count()
  proved require are_columns_for(signal, samples.size, offset), steps.suits(samples.size)

  claim if succeeds { result <= signal.size }

  fixed = steps.fixed else return signal.size
  step_sizes = steps.of_each(samples.size)
  is_on_grid = grid.fits_small_changes(samples, fixed)
  first = max(1, count_beyond_rounding(signal, step_sizes))
  for count in first..min(signal.size, first + max_tries) {
    misses = misses_of(signal[..count], samples, offset)
    if worst_miss(misses, offset, step_sizes) <= within_rounding and has_repeats(samples, fixed) {
      return count
    }

    if is_on_grid and grid.explains(signal[count].vector, misses, fixed, offset) { return count }
  }

  signal.size
}

// Whether the readings repeat, in runs or in the cycles of a pattern.
fn has_repeats<T: Scalar>(samples: [T], step: F64) -> Bool {
  stairs.step_of(samples) is not none or patterns.has_cycles(samples, step)
}

// Long runs raise the noise's ceiling for the whole record, which can hide a short tone elsewhere
// in it. So this adds the next tone's poles to the count, if the readings are missed by over two of
// their coarsest steps without it, and by no more than one step with it.
pub fn with_short_tone<T: Scalar>(
  usable: [Singular<T>],
  count: Size,
  samples: [T],
  offset: Offset,
  steps: Steps,
) -> Size {
  require count <= usable.size
  proved require are_alike(usable), steps.suits(samples.size)

  claim if succeeds { count <= result <= usable.size }

  step_sizes = steps.of_each(samples.size)
  coarsest = List.filled(samples.size, largest_part(step_sizes))
  if worst_miss(misses_of(usable[..count], samples, offset), offset, coarsest) <= 2.0 {
    return count
  }

  for more in count + 1..=min(count + 2, usable.size) {
    if worst_miss(misses_of(usable[..more], samples, offset), offset, step_sizes) <= 1.0 {
      return more
    }
  }

  count
}

// Counts the first singular values that are more than errors of a whole step in every sample could
// make. Only the errors under a value's vector add to it, so that's far less for a short tone.
fn count_beyond_rounding<T: Scalar>(signal: [Singular<T>], step_sizes: [F64]) -> Size {
  step = largest_part(step_sizes)
  signal.find_where(one => {
    one.value <= step * math.sum_of(one.vector, x => x.to_complex().abs()).powi(2)
  }) else signal.size
}

fn misses_of<T: Scalar>(signal: [Singular<T>], samples: [T], offset: Offset) -> List<T> {
  proved require are_alike(signal)

  claim if succeeds { result.size == samples.size }

  modes.unexplained(shift.modes_of(signal, offset, samples.size), samples, offset)
}

// Returns the most steps by which a reading is missed.
fn worst_miss<T: Scalar>(misses: [T], offset: Offset, step_sizes: [F64]) -> F64 {
  require step_sizes.size == misses.size

  worst = most_steps_from(T(0.0), misses, step_sizes)

  // A long rest pulls the fitted level toward one reading, so another level may match them better.
  if offset is :unknown(_) {
    min(worst, most_steps_from(midrange(misses), misses, step_sizes))
  } else {
    worst
  }
}

fn most_steps_from<T: Scalar>(center: T, values: [T], step_sizes: [F64]) -> F64 {
  require step_sizes.size == values.size

  largest_part(List.filled_by(step_sizes.size, n => (values[n] - center) / step_sizes[n]))
}

// Whether the vectors are as long as the columns of a record's matrix.
spec fn are_columns_for<T: Scalar>(
  signal: [Singular<T>],
  sample_count: Size,
  offset: Offset,
) -> Bool {
  every one in signal { 0 < one.vector.size == vector_size(sample_count, offset) }
}

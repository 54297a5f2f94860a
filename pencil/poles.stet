// The matrix pencil method. A signal is taken to be a sum of terms c * z^n, whose ratios z are its
// poles.

import math { pi }
import ../numeric/complex { Complex, Scalar }
import ../numeric/eigen
import ../numeric/linear { LeastSquares, Singular }
import ../numeric/scale { midrange }
import ./grid
import ./hankel { Hankel, row_count }
import ./modes { Mode }
import ./noise { Noise, Strengths }
import ./offset { Offset }
import ./patterns
import ./stairs
import ./steps { Steps }

pub const default_limit = 64

// Most signals need only this many singular values.
const first_block = 16

// The last few vectors of a block converge slowly, so they're only used to measure the noise.
const margin = 4

// The halves of an oscillation that fades within a few cycles can differ by this much.
const mirror_ratio = 4.0

// The weaker half has to explain as much as the noise in this many samples. Its two unknowns would
// explain about 2 by chance.
const mirror_gain = 10.0

// In steps. Rounding moves a reading by up to half of one, and the fit is a little off too.
const within_rounding = 0.75

// Each count that's tried against the readings takes a fit of the whole record.
const max_tries = 12

pub data Found {
  poles: List<Complex>,

  // The weakest pole's singular value over the noise's largest. It's 0 if either is missing.
  clearance: F64,

  // There's noise above the least that the clues allow, so rounding isn't what hides weaker poles.
  is_noisy: Bool,

  // The poles showed best with sample n weighted by exp(tilt * n).
  tilt: F64 = 0.0,
}

// Returns the poles that stand above the noise. It looks for a few more than the limit, so that the
// caller can tell whether the limit is passed.
pub fn find<T: Scalar>(
  samples: [T],
  noise: Noise,
  limit: Size,
  offset: Offset = :absent,
  steps: Steps = Steps {},
) -> Found {
  require samples.size > offset.unknown_count()
  proved require steps.suits(samples.size)

  claim if succeeds {
    2 * result.poles.size + offset.unknown_count() <= samples.size
  }

  hankel = Hankel<T>.new(samples, offset)
  sample_count = samples.size - offset.unknown_count()
  largest_sample = scale.largest_part(samples)

  // An offset may leave less than its own rounding, and that can be too small to square.
  if hankel.energy <= (F64.epsilon() * largest_sample).powi(2) {
    return Found { poles: [], clearance: 0.0, is_noisy: false }
  }

  // A low limit mustn't hide the drop to the noise, or the poles that it allows would be lost too.
  depth = min(hankel.value_count(), max(limit, default_limit) + 2 * margin)
  var block = min(depth, first_block)
  loop {
    decreases depth - block

    strongest = hankel.strongest(block)
    values = strongest.map(one => one.value)
    strengths = Strengths { sample_count, values, energy: hankel.energy, largest_sample }
    count = strengths.count_poles(noise)
    needed = fewest_needed(strongest[..count], samples, offset, steps)

    // Once the values are down to the rounding's own, a deeper search would only find more such.
    is_enough =
      needed <= block - margin and (needed < count or not strengths.could_hide_poles(noise, depth))
    if is_enough or block >= depth {
      return solve(samples, offset, steps, strongest, strengths, noise, needed)
    }

    block = min(depth, 3 * block)
  }
}

// Solves for the `needed` strongest poles and any short tone, keeping real oscillations whole.
fn solve<T: Scalar>(
  samples: [T],
  offset: Offset,
  steps: Steps,
  strongest: [Singular<T>],
  strengths: Strengths,
  noise: Noise,
  needed: Size,
) -> Found {
  require needed <= min(strongest.size, strengths.sample_count / 2)
  require strongest.size == strengths.values.size
  require samples.size == strengths.sample_count + offset.unknown_count()
  proved require are_alike(strongest), steps.suits(samples.size)

  claim if succeeds {
    2 * result.poles.size + offset.unknown_count() <= samples.size
  }

  usable = strongest.first_items(strengths.sample_count / 2)
  count = strengths.count_poles(noise)
  var kept = needed
  if kept == count and noise is :unknown(_) and steps.fixed is not none {
    kept = with_short_tone(usable, count, samples, offset, steps)
  }

  if T.is_real()
      and 0 < kept < usable.size
      and ends_with_mirror(usable[..kept + 1], samples, offset) {
    kept += 1
  }

  is_noisy =
    noise is :unknown(clues) and strengths.count_poles(:known(clues.at_least)) > count + margin

  values = strengths.values
  clearance = if 0 < kept < values.size { values[kept - 1] / values[kept] } else { 0.0 }
  poles = modes.clear_of_offset(solve_pencil(usable[..kept]), offset, samples.size)
  Found { poles, clearance, is_noisy }
}

// Where ringing is about a step high, its rounding error rings with it, and in a long record stands
// above any white noise. So this returns the fewest poles that match repeating readings to within
// their rounding, or whose own rounding makes the next value. It's all of them if no fewer do.
fn fewest_needed<T: Scalar>(
  signal: [Singular<T>],
  samples: [T],
  offset: Offset,
  steps: Steps,
) -> Size {
  require samples.size > offset.unknown_count()
  proved require are_columns_for(signal, samples.size, offset), steps.suits(samples.size)

  claim if succeeds { result <= signal.size }

  fixed = steps.fixed else return signal.size
  step_sizes = steps.of_each(samples.size)
  is_on_grid = grid.fits_small_changes(samples, fixed)
  first = max(1, count_beyond_rounding(signal, step_sizes))
  for count in first..min(signal.size, first + max_tries) {
    misses = misses_of(signal[..count], samples, offset)
    if worst_miss(misses, offset, step_sizes) <= within_rounding and has_repeats(samples, fixed) {
      return count
    }

    if is_on_grid and grid.explains(signal[count].vector, misses, fixed, offset) { return count }
  }

  signal.size
}

// Whether the readings repeat, in runs or in the cycles of a pattern.
fn has_repeats<T: Scalar>(samples: [T], step: F64) -> Bool {
  stairs.step_of(samples) is not none or patterns.has_cycles(samples, step)
}

// Long runs raise the noise's level for the whole record, which can hide a short tone elsewhere in
// it. So this adds the next tone's poles to the count, if the readings are missed by over two of
// their coarsest steps without it, and by no more than one step with it.
fn with_short_tone<T: Scalar>(
  usable: [Singular<T>],
  count: Size,
  samples: [T],
  offset: Offset,
  steps: Steps,
) -> Size {
  require count <= usable.size
  proved require are_alike(usable), steps.suits(samples.size)

  claim if succeeds { count <= result <= usable.size }

  step_sizes = steps.of_each(samples.size)
  coarsest = List.filled(samples.size, scale.largest_part(step_sizes))
  if worst_miss(misses_of(usable[..count], samples, offset), offset, coarsest) <= 2.0 {
    return count
  }

  for more in count + 1..=min(count + 2, usable.size) {
    if worst_miss(misses_of(usable[..more], samples, offset), offset, step_sizes) <= 1.0 {
      return more
    }
  }

  count
}

// Counts the first singular values that are more than errors of a whole step in every sample could
// make. Only the errors under a value's vector add to it, so that's far less for a short tone.
fn count_beyond_rounding<T: Scalar>(signal: [Singular<T>], step_sizes: [F64]) -> Size {
  step = scale.largest_part(step_sizes)
  signal.find_where(one => {
    one.value <= step * math.sum_of(one.vector, x => x.to_complex().abs()).powi(2)
  }) else signal.size
}

fn misses_of<T: Scalar>(signal: [Singular<T>], samples: [T], offset: Offset) -> List<T> {
  proved require are_alike(signal)

  claim if succeeds { result.size == samples.size }

  modes.unexplained(modes_of(signal, offset, samples.size), samples, offset)
}

// Returns the most steps by which a reading is missed.
fn worst_miss<T: Scalar>(misses: [T], offset: Offset, step_sizes: [F64]) -> F64 {
  require step_sizes.size == misses.size

  worst = most_steps_from(T(0.0), misses, step_sizes)

  // A long rest pulls the fitted level toward one reading, so another level may match them better.
  if offset is :unknown(_) {
    min(worst, most_steps_from(midrange(misses), misses, step_sizes))
  } else {
    worst
  }
}

fn most_steps_from<T: Scalar>(center: T, values: [T], step_sizes: [F64]) -> F64 {
  require step_sizes.size == values.size

  scale.largest_part(List.filled_by(step_sizes.size, n => (values[n] - center) / step_sizes[n]))
}

// Whether the last value is the weaker half of a real oscillation. If the noise's level fell
// between the halves, the stronger would come out alone, as a plain exponential that isn't there.
fn ends_with_mirror<T: Scalar>(signal: [Singular<T>], samples: [T], offset: Offset) -> Bool {
  require signal.size >= 2
  proved require are_alike(signal)

  last = signal.size - 1
  if signal[last].value <= signal[last - 1].value / mirror_ratio { return false }

  with_last = modes_of(signal, offset, samples.size)
  without = modes_of(signal[..last], offset, samples.size)
  if with_last.size != without.size { return false }

  // Drift can pair with a strong constant, as a wave that's too slow to show in the record.
  if wave_count(with_last, samples.size) <= wave_count(without, samples.size) { return false }

  // Noise can pair with a true exponential too, but then the fit is hardly better.
  ratio = linear.length(modes.unexplained(without, samples, offset))
    / linear.length(modes.unexplained(with_last, samples, offset))
  ratio * ratio > 1.0 + mirror_gain / F64(samples.size)
}

// Counts the oscillations that make at least half a cycle in a record of this size.
fn wave_count(found: [Mode], size: Size) -> Size {
  found.count(mode => mode.is_pair and mode.turn * F64(size) >= pi)
}

fn modes_of<T: Scalar>(signal: [Singular<T>], offset: Offset, size: Size) -> List<Mode> {
  proved require are_alike(signal)

  modes.of_poles<T>(modes.clear_of_offset(solve_pencil(signal), offset, size), size)
}

// The vectors span the sequences z^n. Moving on by one sample multiplies each of those by its z, so
// the poles are the eigenvalues of the matrix that moves the vectors on.
fn solve_pencil<T: Scalar>(signal: [Singular<T>]) -> List<Complex> {
  proved require are_alike(signal)

  claim if succeeds { result.size == signal.size }

  earlier = LeastSquares<T>.new(signal.map(one => copy one.vector[..one.vector.size - 1]))
  shift = signal.map(one => earlier.solve(one.vector[1..]))
  eigen.eigenvalues(shift.map(column => column.map(x => x.to_complex())))
}

// Whether the vectors all have one size, which isn't 0.
spec fn are_alike<T: Scalar>(signal: [Singular<T>]) -> Bool {
  every one in signal { 0 < one.vector.size == signal[0].vector.size }
}

// Whether the vectors are as long as the columns of a record's matrix.
spec fn are_columns_for<T: Scalar>(
  signal: [Singular<T>],
  sample_count: Size,
  offset: Offset,
) -> Bool {
  every one in signal { 0 < one.vector.size == row_count(sample_count, offset) }
}

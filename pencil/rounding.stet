// Works out how large the errors of a record's rounding are, so that they aren't taken for tones.

import math
import ../numeric/complex { Complex, Scalar }
import ../numeric/scale { midrange, peak }
import ./noise { Clues }
import ./offset { Offset }
import ./patterns
import ./rest { MainRest, is_long_rest }
import ./runs
import ./stairs
import ./steps { Steps }

pub fn clues<T: Scalar>(samples: [T], steps: Steps, offset: Offset) -> Clues {
  quarter = samples.size.ceil_div(4)
  quieter_end =
    min(height(samples.first_items(quarter), offset), height(samples.last_items(quarter), offset))
  Clues {
    at_least: if steps.fixed is some(step) { stairs.white_deviation(samples, step) } else { 0.0 },
    is_uneven: height(samples, offset) > 8.0 * quieter_end,
  }
}

// An unknown offset's level mustn't decide which tones are found, so there it's measured from the
// samples' own middle, and not from 0.
fn height<T: Scalar>(samples: [T], offset: Offset) -> F64 {
  if offset is not :unknown(_) { return peak(samples) }

  middle = midrange(samples)
  peak(samples.map(x => x - middle))
}

// Returns the standard deviation that each sample's rounding counts for, given its parts' steps.
pub fn deviations<T: Scalar>(samples: [T], steps: [Complex]) -> List<F64> {
  require steps.size == samples.size

  claim result.size == samples.size

  re = part_deviations(samples.map(x => x.to_complex().re), steps.map(step => step.re))
  im = part_deviations(samples.map(x => x.to_complex().im), steps.map(step => step.im))
  List.filled_by(samples.size, n => re[n].hypot(im[n]))
}

// An error is spread evenly over one step. It counts once for each time that it's repeated, along a
// run of equal readings or in the cycles of a pattern, unless the signal has settled.
fn part_deviations(readings: [F64], steps: [F64]) -> List<F64> {
  require steps.size == readings.size

  claim result.size == readings.size

  cycles = patterns.cycle_count(readings, steps)

  // This many repeats hide a steady tone of one step, which is more than rounding can make.
  most_repeats = max(1.0, F64(readings.size) / 8.0)

  all = runs.of(readings)
  main_rest = MainRest.of(all)
  var rest_size = 0
  for k, run in all {
    invariant 0 <= rest_size <= all[..k].sum(one => one.size)

    if main_rest.has(run) { rest_size += run.size }
  }

  var repeats = List<F64>()
  for k, run in all {
    invariant repeats.size == all[..k].sum(one => one.size)

    has_settled = main_rest.has(run) and is_long_rest(rest_size, readings.size)
    count = if has_settled { 0.0 } else { min(F64(max(run.size, cycles)), most_repeats) }
    repeats.grow_by(run.size, count)
  }

  List.filled_by(readings.size, n => steps[n] * (repeats[n] / 12.0).sqrt())
}

// Returns the standard deviation of white noise that would reach as high as errors of these sizes.
// Each shifted copy spans half of the record, so the worst half decides.
pub fn white_deviation(sizes: [F64]) -> F64 {
  require sizes.size > 0

  half = sizes.size / 2 + 1
  var energy = math.dot(sizes[..half], sizes[..half])
  var most = energy
  for n in half..sizes.size {
    energy += sizes[n].powi(2) - sizes[n - half].powi(2)
    most = max(most, energy)
  }

  (most / F64(half)).sqrt()
}

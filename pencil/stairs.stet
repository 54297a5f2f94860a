// A slow or fading signal that's read to a fixed step gives runs of equal readings, like stairs.

import ../numeric/complex { Scalar }
import ./grid
import ./rest { MainRest, is_long_rest, shortest_rest }
import ./runs

// Returns the least change from one reading to the next, if the longest run shows that to be a
// step.
pub fn step_of<T: Scalar>(samples: [T]) -> F64? {
  step = grid.least_change(samples)
  var span = 0.0
  for sample in samples { span = max(span, (sample - samples[0]).to_complex().abs()) }

  // An exact signal, such as a square wave, can have runs too. But it has few values, and moves on.
  all = runs.of(samples)
  longest = (try all.max_by(run => run.size)).size
  is_staircase = longest >= 3 and span >= 8.0 * step
  if all.size > 1 and (is_staircase or is_long_rest(longest, samples.size)) { step } else { none }
}

// The errors in stairs are far from white noise: they're alike within a run, and stop when the
// signal settles. The weakest singular values would miss them, so they're estimated from the runs.
//
// Returns the standard deviation of white noise that would reach as high as those errors do.
pub fn white_deviation<T: Scalar>(samples: [T], step: F64) -> F64 {
  // An error is spread evenly over one step, in each of a complex number's parts, and counts once
  // for each sample of its run.
  variance_in_steps = if T.is_real() { 1.0 / 12.0 } else { 1.0 / 6.0 }
  var weight = 0.0
  for size in erring_sizes(samples) { weight += F64(size).powi(2) }
  step * (variance_in_steps * weight / F64(samples.size)).sqrt()
}

// Returns how many samples each run's error lasts for.
fn erring_sizes<T: Scalar>(samples: [T]) -> List<Size> {
  var all = runs.of(samples)
  main_rest = MainRest.of(all)

  // The longest run is where the signal has stopped, so it has no error.
  if all.find_max_by(run => run.size) is some(longest) { _ = all.swap_remove(longest) }

  // Nor has a piece of the main rest. It counts as a short run, for the stray that cut it off.
  all.map(run => if main_rest.has(run) { shortest_rest } else { run.size })
}

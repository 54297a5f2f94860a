// Looks in the samples for signs of rounding that isn't like white noise.

import ../numeric/complex { Scalar }
import ./noise { Clues }

pub fn clues<T: Scalar>(samples: [T]) -> Clues {
  quarter = samples.size.ceil_div(4)
  quieter_end = min(peak(samples.first_items(quarter)), peak(samples.last_items(quarter)))
  Clues { at_least: noise_level(samples), is_uneven: peak(samples) > 8.0 * quieter_end }
}

fn peak<T: Scalar>(samples: [T]) -> F64 {
  var largest = 0.0
  for x in samples { largest = max(largest, x.to_complex().abs()) }
  largest
}

// A slow or fading signal that's read to a fixed step gives runs of equal readings. The errors in
// those are far from white noise: they're alike within a run, and stop when the signal settles. The
// weakest singular values would miss them, so they're estimated from the runs.
//
// Returns the standard deviation of white noise that would reach as high as the rounding does, or 0
// if the samples show no rounding.
fn noise_level<T: Scalar>(samples: [T]) -> F64 {
  var runs = List<Size>(), run_start = 0, step = F64.infinity(), span = 0.0
  for n in 1..samples.size {
    change = distance(samples[n], samples[n - 1])
    if change == 0.0 { continue }
    runs.push(n - run_start)
    run_start = n
    step = min(step, change)
    span = max(span, distance(samples[n], samples[0]))
  }

  runs.push(samples.size - run_start)
  runs.sort()
  longest = runs[runs.size - 1]

  // An exact signal, such as a square wave, can have runs too. But it has few levels, and moves on.
  is_staircase = longest >= 3 and span >= 8.0 * step
  has_settled = longest >= max(5, samples.size / 4)
  if runs.size == 1 or not (is_staircase or has_settled) { return 0.0 }

  // An error is spread evenly over one step, in each of a complex number's parts, and counts once
  // for each sample of its run. The longest run is where the signal rests, so it has no such error.
  variance_in_steps = if T.is_real() { 1.0 / 12.0 } else { 1.0 / 6.0 }
  var weight = 0.0
  for run in runs[..runs.size - 1] { weight += F64(run).powi(2) }
  step * (variance_in_steps * weight / F64(samples.size)).sqrt()
}

fn distance<T: Scalar>(a: T, b: T) -> F64 { (a - b).to_complex().abs() }

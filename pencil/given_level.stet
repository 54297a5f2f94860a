// Measures how far rounding keeps the readings from a baseline that was given.

import ../numeric/complex { Complex, Scalar }
import ./digits
import ./rest { is_rest }
import ./runs
import ./stairs

// It's a hair over a half, since a level that's midway between two steps may be read as either.
const half_step = 0.501

// A level that's between two steps is read with the same error for as long as the signal rests on
// it. Returns that error's size, or 0 if the readings don't rest within half a step of the level.
pub fn resting_error<T: Scalar>(samples: [T], level: Complex) -> F64 {
  steps = digits.steps(samples) else List.filled(samples.size, Complex(0.0))
  re = part_resting_error(samples.map(x => x.to_complex().re), steps.map(step => step.re), level.re)
  im = part_resting_error(samples.map(x => x.to_complex().im), steps.map(step => step.im), level.im)
  re.hypot(im)
}

fn part_resting_error(readings: [F64], digit_steps: [F64], level: F64) -> F64 {
  require digit_steps.size == readings.size

  nearest = readings.find_min_by(reading => (reading - level).abs()) else return 0.0
  all = runs.of(readings)
  if not all.any(run => run.reading.re == readings[nearest] and is_rest(run, readings.size)) {
    return 0.0
  }

  // A signal that comes to rest in a jump or two doesn't show how fine its step is.
  var step = digit_steps[nearest]
  if all.size > 3 and stairs.step_of(readings) is some(fixed) { step = max(step, fixed) }

  error = (readings[nearest] - level).abs()
  if error <= half_step * step { error } else { 0.0 }
}

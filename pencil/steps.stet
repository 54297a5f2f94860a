// Says which step a record's readings were rounded to, and when each kind applies.
//
//                    fixed step                        digits' steps
//   noise estimated  if stairs show one                if the readings have 3 to 12 digits
//   noise given      if the readings lie on a grid     never
//
// A tilted record is no longer readings, so it has neither.

import ../numeric/complex { Complex, Scalar }
import ./grid
import ./stairs

// In steps. Rounding's deviation is 0.29, so a given noise under this says that there's no such
// step.
const least_rounding = 0.25

pub data Steps {
  // A converter's or a sensor's own step, which is the same for every reading.
  fixed: F64? = none,

  // What the last written digit is worth, in each part of each reading. It's 0 for a part that's 0.
  digits: [Complex]? = none,
}

pub spec fn Steps.suits(self, sample_count: Int) -> Bool {
  if @digits is some(all) { all.size == sample_count }
}

// For readings whose noise is to be estimated. Scaling has hidden their digits, so those are
// passed.
pub fn Steps.shown_by<T: Scalar>(readings: [T], digits: [Complex]? = none) -> Steps {
  Steps { fixed: stairs.step_of(readings), digits }
}

// For samples whose noise was given as this standard deviation.
pub fn Steps.allowed_by<T: Scalar>(samples: [T], noise: F64) -> Steps {
  least = grid.least_change(samples)
  if noise >= least_rounding * least and grid.fits_small_changes(samples, least) {
    return Steps { fixed: least }
  }

  // A periodic wave may never move by just one step, but the README says to give that as the noise.
  if noise > 0.0 and grid.fits_all_changes(samples, noise) {
    Steps { fixed: noise }
  } else {
    Steps {}
  }
}

// Returns each reading's whole step, from both kinds. It's 0 for a reading that has neither.
pub fn Steps.of_each(self, sample_count: Size) -> List<F64> {
  proved require @suits(sample_count)

  claim result.size == sample_count

  digits = @digits else return List.filled(sample_count, @fixed else 0.0)
  written = digits.map(step => max(step.re, step.im))
  fixed = @fixed else return written

  // A converter's counts are rounded twice: to its step, and then to digits. The fixed step was
  // measured from the written readings, so it already includes the finest digit.
  finest = written.filter(step => step > 0.0).min() else 0.0
  written.map(step => if step == 0.0 { fixed } else { fixed + (step - finest) })
}

// The same, but 0 for a reading of 0. That has no digits, so it doesn't show how coarsely its part
// of the record was written.
pub fn Steps.of_written(self, sample_count: Size) -> List<F64> {
  proved require @suits(sample_count)

  digits = @digits else return List.filled(sample_count, 0.0)
  whole = @of_each(sample_count)
  List.filled_by(sample_count, n => if digits[n].is_zero() { 0.0 } else { whole[n] })
}

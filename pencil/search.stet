// Chooses how to search for a record's poles, by what's known of its errors.

import ../numeric/complex { Complex, Scalar }
import ./offset { Offset }
import ./poles { Found }
import ./rounding
import ./steps { Steps }
import ./strays
import ./tilting

// What the scaled samples can't show of their own errors. It's either the noise's standard
// deviation, as it was given, or what the last digit of each sample's parts is worth.
pub type Precision = given_noise(F64) | digits(List<Complex>) | unknown

pub spec fn Precision.suits(self, sample_count: Int) -> Bool {
  if self is :digits(all) { all.size == sample_count }
}

pub fn find<T: Scalar>(samples: [T], precision: Precision, limit: Size, offset: Offset) -> Found {
  require samples.size > offset.unknown_count()
  proved require precision.suits(samples.size)

  claim if succeeds {
    2 * result.poles.size + offset.unknown_count() <= samples.size
  }

  if precision is :given_noise(deviation) {
    steps = Steps.allowed_by(samples, deviation)
    return poles.find(samples, :known(deviation), limit, offset, steps)
  }

  // Every sign of rounding is read from these, so that a stray count can mislead none of them.
  readings = strays.removed_from(samples)
  if precision is :digits(digit_steps) { return tilting.find(readings, digit_steps, limit, offset) }

  steps = Steps.shown_by(readings)
  poles.find(readings, :unknown(rounding.clues(readings, steps, offset)), limit, offset, steps)
}

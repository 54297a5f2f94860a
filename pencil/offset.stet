// The steady level that the tones ride on, as the search and the fit see it.
//
// The samples keep their offset until the last moment, since rounding is judged on them as they
// were read.

import ../numeric/complex { Complex, Scalar }
import ../numeric/linear { has_rows }
import ../numeric/scale

// An unknown offset holds its growth in each sample, which is 0 unless the record has been tilted.
pub type Offset = absent | known(Complex) | unknown(F64)

// Each unknown uses up one sample.
pub fn Offset.unknown_count(self) -> Size {
  if self is :unknown(_) { 1 } else { 0 }
}

// Returns a column for each unknown, which holds what a level of 1 adds to the samples.
pub fn Offset.columns<T: Scalar>(self, size: Size) -> List<List<T>> {
  claim result.size == @unknown_count() and has_rows(result, size)

  :unknown(growth) = self else return []
  [scale.tilted(List.filled(size, T(1.0)), growth)]
}

// The same columns, each with a length of 1.
pub fn Offset.basis<T: Scalar>(self, size: Size) -> List<List<T>> {
  claim result.size == @unknown_count() and has_rows(result, size)

  var basis = @columns<T>(size)
  _ = linear.orthonormalize(edit basis)
  basis
}

// Returns the samples without their offset. For an unknown one, that's the level that fits best.
pub fn Offset.removed_from<T: Scalar>(self, samples: [T]) -> List<T> {
  claim result.size == samples.size

  if self is :known(level) { return samples.map(x => x - T.from_complex(level)) }

  var remainder = copy samples
  _ = linear.project_out(edit remainder, @basis<T>(samples.size))
  remainder
}

// Multiplies sample n by exp(tilt * n), and returns the offset that's left in them too. A known one
// is removed first.
pub fn Offset.tilt_with<T: Scalar>(self, samples: [T], tilt: F64) -> (List<T>, Offset) {
  claim result.0.size == samples.size and result.1.unknown_count() == @unknown_count()

  match self {
    :absent => (scale.tilted(samples, tilt), :absent)
    :known(_) => (scale.tilted(@removed_from(samples), tilt), :absent)
    :unknown(growth) => (scale.tilted(samples, tilt), :unknown(growth + tilt))
  }
}

// The steady level that the tones ride on, as the search and the fit see it.
//
// The samples keep their offset until the last moment, since rounding is judged on them as they
// were read.

import ../numeric/complex { Complex, Scalar }

pub type Offset = absent | known(Complex)

// Returns the samples without their offset.
pub fn Offset.removed_from<T: Scalar>(self, samples: [T]) -> List<T> {
  claim result.size == samples.size

  match self {
    :absent => samples
    :known(level) => samples.map(x => x - T.from_complex(level))
  }
}

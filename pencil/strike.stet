// Finds where a record was struck, so that the quiet samples before that can be skipped.

import ../numeric/complex { Complex, Scalar }
import ../numeric/scale { mean }
import ./offset { Offset }

// Returns the index of the first sample that's farthest from the baseline, or 0 if there are
// none. The samples and their offset have been scaled to bring the largest near 1.
pub fn find<T: Scalar>(scaled: [T], offset: Offset) -> Size {
  claim result < max(scaled.size, 1)

  level = level_of(scaled, offset)
  distances = scaled.map(x => (x.to_complex() - level).abs())

  // A float's rounding mustn't break a tie, or adding an amount to every sample could move the
  // strike. Only a real sample's distance from 0 is exact.
  slack = if T.is_real() and level.is_zero() { 0.0 } else { 4.0 * F64.epsilon() }
  farthest = distances.find_max_by(distance => distance) else return 0
  distances[..farthest].find_where(distance => distance >= distances[farthest] - slack)
    else farthest
}

fn level_of<T: Scalar>(scaled: [T], offset: Offset) -> Complex {
  match offset {
    :absent => Complex(0.0)
    :known(level) => level
    :unknown(_) => mean(scaled)
  }
}

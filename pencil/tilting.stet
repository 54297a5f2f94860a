// Finds the poles in samples that are rounded to a few significant digits.
//
// The loud end of such a record has the coarsest rounding, and no pole is counted that doesn't
// stand above it. That alone would lose a faint tone that the quiet end shows plainly. So the
// record is searched again, tilted by an exponential that evens out the two ends' errors. Tilting
// multiplies every pole by the same factor, and adds none.

import ../numeric/complex { Complex, Scalar }
import ../numeric/scale { normalize, peak, tilted }
import ./hiss
import ./noise { Clues }
import ./offset { Offset }
import ./poles { Found }
import ./rounding
import ./steps { Steps }

// The logarithm of the most that a tilt multiplies a sample by. It leaves room to square them.
const max_log_gain = 230.0

// Does what `poles.find` does, given the step that each sample was rounded to.
pub fn find<T: Scalar>(
  samples: [T],
  digit_steps: [Complex],
  limit: Size,
  offset: Offset = :absent,
) -> Found {
  require samples.size > offset.unknown_count(), digit_steps.size == samples.size

  claim if succeeds {
    2 * result.poles.size + offset.unknown_count() <= samples.size
  }

  // A noisy record is searched only once. Searching it tilted can take many times as long.
  claim before poles.find(_, _, _, _, _) {
    every poles.find(_, _, _, _, _) returned earlier { not earlier.is_noisy }
  }

  steps = Steps.shown_by(samples, digit_steps)
  deviations = rounding.deviations(samples, digit_steps)
  var clues = rounding.clues(samples, steps, offset)
  stair_deviation = clues.at_least
  clues.at_least = max(stair_deviation, rounding.white_deviation(deviations))

  first = poles.find(samples, :unknown(clues), limit, offset, steps)

  // A reading of 0 has no digits, so it doesn't show how coarse its end of the record is.
  whole_steps = steps.of_each(samples.size)
  sizes =
    List.filled_by(samples.size, n => if digit_steps[n].is_zero() { 0.0 } else { whole_steps[n] })
  steps_tilt = evening_tilt(sizes)
  if steps_tilt == 0.0 or first.is_noisy { return first }

  // The tilt blows up any noise at the quiet end, so that counts as a step of the same deviation.
  noise_deviation = if steps_tilt > 0.0 {
    hiss.at_end(samples, deviations)
  } else {
    hiss.at_end(samples.reversed(), deviations.reversed())
  }

  tilt = evening_tilt(sizes.map(size => max(size, F64(12).sqrt() * noise_deviation)))
  if tilt == 0.0 { return first }

  (tilted_samples, tilted_offset) = offset.tilt_with(samples, tilt)
  (evened, exponent) = normalize(tilted_samples)
  errors = deviations.map(deviation => max(deviation, max(stair_deviation, noise_deviation)))
  at_least = rounding.white_deviation(tilted(errors, tilt)).ldexp(-exponent)
  second = poles.find(evened, :unknown(Clues { at_least, is_tilted: true }), limit, tilted_offset)

  if (second.poles.size, second.clearance) <= (first.poles.size, first.clearance) { return first }
  Found { ..second, poles: second.poles.map(pole => pole * (-tilt).exp()), tilt }
}

// Returns the growth in each sample that makes the steps' sizes at the two ends alike.
fn evening_tilt(sizes: [F64]) -> F64 {
  start = sizes.find_where(size => size > 0.0) else return 0.0
  last = sizes.find_last_where(size => size > 0.0) else return 0.0
  span = sizes[start..last + 1]

  // One sample could be where a wave crosses zero, so an end is a tenth of them.
  end = span.size.ceil_div(10)
  fall = peak(span.first_items(end)).ln() - peak(span.last_items(end)).ln()
  if fall == 0.0 { return 0.0 }

  steepest = max_log_gain / F64(sizes.size)
  (fall / F64(span.size - end)).clamp(-steepest, steepest)
}

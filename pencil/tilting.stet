// Finds the poles in samples that are rounded to a few significant digits.
//
// The loud end of such a record has the coarsest rounding, and no pole is counted that doesn't
// stand above it. That alone would lose a faint tone that the quiet end shows plainly. So the
// record is searched again, tilted by an exponential that evens out the two ends' errors. Tilting
// multiplies every pole by the same factor, and adds none.

import ../numeric/complex { Complex, Scalar }
import ../numeric/scale { normalize, peak, tilted }
import ./hiss
import ./noise { Clues }
import ./offset { Offset }
import ./poles { Found }
import ./rounding
import ./steps { Steps }

// The logarithm of the most that a tilt multiplies a sample by. It leaves room to square them.
const max_log_gain = 230.0

// Does what `poles.find` does, given what the last digit of each sample's parts is worth.
pub fn find<T: Scalar>(
  samples: [T],
  digit_steps: [Complex],
  limit: Size,
  offset: Offset = :absent,
) -> Found {
  require samples.size > offset.unknown_count(), digit_steps.size == samples.size

  claim if succeeds {
    2 * result.poles.size + offset.unknown_count() <= samples.size
  }

  // A noisy record is searched only once. Searching it tilted can take many times as long.
  claim before poles.find(_, _, _, _, _) {
    every poles.find(_, _, _, _, _) returned earlier { not earlier.is_noisy }
  }

  steps = Steps.shown_by(samples, digit_steps)
  deviations = rounding.deviations(samples, digit_steps)
  of_stairs = rounding.clues(samples, steps, offset)
  clues = Clues {
    ..of_stairs,
    at_least: max(of_stairs.at_least, rounding.white_deviation(deviations)),
  }

  plain = poles.find(samples, :unknown(clues), limit, offset, steps)
  if plain.is_noisy { return plain }

  tilt = Tilt.of(samples, steps.of_written(samples.size), deviations) else return plain
  errors = deviations.map(deviation => max(deviation, max(of_stairs.at_least, tilt.noise)))
  second = find_tilted(samples, errors, tilt.growth, limit, offset)
  if is_as_good(plain, second) { plain } else { second }
}

// Searches the samples times exp(growth * n), given the standard deviation of each one's error.
fn find_tilted<T: Scalar>(
  samples: [T],
  errors: [F64],
  growth: F64,
  limit: Size,
  offset: Offset,
) -> Found {
  require samples.size > offset.unknown_count(), errors.size == samples.size

  claim if succeeds {
    2 * result.poles.size + offset.unknown_count() <= samples.size
  }

  (tilted_samples, tilted_offset) = offset.tilt_with(samples, growth)
  (scaled, exponent) = normalize(tilted_samples)
  at_least = rounding.white_deviation(tilted(errors, growth)).ldexp(-exponent)
  found = poles.find(scaled, :unknown(Clues { at_least, is_tilted: true }), limit, tilted_offset)
  Found { ..found, poles: found.poles.map(pole => pole * (-growth).exp()), tilt: growth }
}

// Each search counts only the poles that stand above its errors, so one that finds more has seen a
// tone that the other missed. If they find as many, the poles that stand clearer are more exact.
fn is_as_good(found: Found, other: Found) -> Bool {
  if found.poles.size != other.poles.size { return found.poles.size > other.poles.size }
  found.clearance >= other.clearance
}

data Tilt {
  // Sample n is multiplied by exp(growth * n).
  growth: F64,

  // The standard deviation of the noise at the quiet end, or 0 if its rounding accounts for that.
  noise: F64,
}

// It's none if the errors at the record's two ends are already alike. The steps and the deviations
// are those of each sample's rounding.
fn Tilt.of<T: Scalar>(samples: [T], step_sizes: [F64], deviations: [F64]) -> Tilt? {
  noise = if (try Ends.of(step_sizes)).is_last_quieter() {
    hiss.at_end(samples, deviations)
  } else {
    hiss.at_end(samples.reversed(), deviations.reversed())
  }

  // The tilt blows up any noise at the quiet end, so that counts as a step of the same deviation.
  ends = try Ends.of(step_sizes.map(size => max(size, F64(12).sqrt() * noise)))
  steepest = max_log_gain / F64(samples.size)
  Tilt { growth: (ends.log_ratio / F64(ends.distance)).clamp(-steepest, steepest), noise }
}

// How the steps at a record's two ends compare.
data Ends {
  // The logarithm of the first end's step over the last one's.
  log_ratio: F64,

  // In samples.
  distance: Size,
}

// It's none if they're alike. Sizes of 0 at either end are passed over.
fn Ends.of(step_sizes: [F64]) -> Ends? {
  start = try step_sizes.find_where(size => size > 0.0)
  last = try step_sizes.find_last_where(size => size > 0.0)
  span = step_sizes[start..last + 1]

  // One sample could be where a wave crosses zero, so an end is a tenth of them.
  end = span.size.ceil_div(10)
  log_ratio = peak(span.first_items(end)).ln() - peak(span.last_items(end)).ln()
  if log_ratio == 0.0 { none } else { Ends { log_ratio, distance: span.size - end } }
}

fn Ends.is_last_quieter(self) -> Bool { @log_ratio > 0.0 }

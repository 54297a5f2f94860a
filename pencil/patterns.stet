// Finds patterns that a record's readings repeat, since their rounding errors then repeat too.

import ../numeric/complex { Scalar }
import ../numeric/scale { peak }

// This many readings in a row seldom come again by chance.
const pattern_size = 16

// Whether the first readings come again later, in either part.
pub fn has_cycles<T: Scalar>(samples: [T], step: F64) -> Bool {
  parts = [samples.map(x => x.to_complex().re), samples.map(x => x.to_complex().im)]
  parts.any(readings => occurrences(readings, readings.first_items(pattern_size), step) > 1)
}

// How often the first readings come, or the last ones if that's more, given each reading's step.
pub fn cycle_count(readings: [F64], steps: [F64]) -> Int {
  max(
    occurrences(
      readings,
      readings.first_items(pattern_size),
      peak(steps.first_items(pattern_size)),
    ),
    occurrences(readings, readings.last_items(pattern_size), peak(steps.last_items(pattern_size))),
  )
}

// Counts the places where the readings have the pattern's shape. It may be at any height, since a
// ramp's errors repeat just as a periodic signal's do. A flat pattern is a run, so it counts once.
fn occurrences(readings: [F64], pattern: [F64], step: F64) -> Int {
  if pattern.all(reading => reading == pattern[0]) { return 1 }

  var count = 0
  for start in 0..=readings.size - pattern.size {
    if starts_with_shape(readings[start..], pattern, step) { count += 1 }
  }

  count
}

fn starts_with_shape(readings: [F64], pattern: [F64], step: F64) -> Bool {
  require pattern.size <= readings.size

  for n, wanted in pattern {
    if not (readings[n] - readings[0]).is_near(wanted - pattern[0], step / 2.0) { return false }
  }

  true
}

// Decides where readings rest, which is where they stay equal because the signal has stopped.
//
// - A *rest* is a run that's too long to have come by chance.
// - A *long rest* takes a quarter of the record. Only that shows that the signal has settled, since
//   a slow signal has a shorter rest on each of its stairs.
// - The *main rest* is all the runs at the one reading where the signal rests most. Strays may have
//   cut it into pieces, and a piece counts even if it's too short to be a rest by itself.

import math
import ../numeric/complex { Complex }
import ./runs { Run }

// Fewer equal readings in a row than this are never a rest, or a piece of one.
pub const shortest_rest = 5

// This many equal readings in a row seldom come by chance.
const sure_rest = 16

pub fn is_rest(run: Run, sample_count: Size) -> Bool {
  run.size >= sure_rest or is_long_rest(run.size, sample_count)
}

// The size may be one run's, or the whole main rest's.
pub fn is_long_rest(size: Int, sample_count: Size) -> Bool {
  size >= max(shortest_rest, sample_count / 4)
}

// The reading is none if no run is long enough to be a piece.
pub type MainRest { reading: Complex? }

// Each piece counts by the square of its size, as its errors would.
pub fn MainRest.of(all: [Run]) -> MainRest {
  pieces =
    all.filter(run => run.size >= shortest_rest).sorted_by(run => (run.reading.re, run.reading.im))
  groups = pieces.chunks_by(run => run.reading)
  heaviest = groups.max_by(group => math.sum_of(group, run => F64(run.size).powi(2)))
    else return MainRest { reading: none }
  MainRest { reading: heaviest.first()?.reading }
}

pub fn MainRest.has(self, run: Run) -> Bool {
  run.size >= shortest_rest and @reading == run.reading
}

// Finds the runs of equal readings that a fixed step makes, and the stray counts that cut them.

import math
import ../numeric/complex { Complex, Scalar }
import ../numeric/scale { largest_part }

// Fewer equal readings in a row than this are never a rest.
pub const shortest_rest = 5

// This many equal readings in a row seldom come by chance.
const quiet_size = 16

// Any more than this could be a faint tone, which noise lifts over half a step now and then.
const most_strays = 10

// As a share of the signal's height. Anything taller is taken for part of the signal.
const tallest_stray = 0.25

pub data Run { reading: Complex, start: Size, size: Size }

fn Run.end(self) -> Int { @start + @size }

pub fn of<T: Scalar>(samples: [T]) -> List<Run> {
  claim result.sum(run => run.size) == samples.size
  claim are_in_order(result, samples.size)

  var runs = List<Run>(), start = 0
  for n, sample in samples {
    invariant runs.sum(run => run.size) == start and are_in_order(runs, start)

    reading = sample.to_complex()
    if n + 1 < samples.size and samples[n + 1].to_complex() == reading { continue }
    runs.push(Run { reading, start, size: n + 1 - start })
    start = n + 1
  }

  runs
}

pub fn is_settled(size: Int, sample_count: Size) -> Bool {
  size >= max(shortest_rest, sample_count / 4)
}

pub fn is_quiet(size: Size, sample_count: Size) -> Bool {
  size >= quiet_size or is_settled(size, sample_count)
}

// Returns the reading at which the signal rests. Strays may have cut its run into many, so they all
// count, and each by the square of its size, as its errors would.
pub fn resting_reading(runs: [Run]) -> Complex? {
  long =
    runs.filter(run => run.size >= shortest_rest).sorted_by(run => (run.reading.re, run.reading.im))
  groups = long.chunks_by(run => run.reading)
  heaviest = try groups.max_by(group => math.sum_of(group, run => F64(run.size).powi(2)))
  heaviest.first()?.reading
}

pub fn Run.rests_at(self, resting: Complex?) -> Bool {
  @size >= shortest_rest and resting == @reading
}

// Puts a few stray counts back to the reading of the quiet stretch that they're in, starting beside
// the longest runs.
pub fn without_strays<T: Scalar>(samples: [T]) -> List<T> {
  claim result.size == samples.size

  var mended = copy samples, room = most_strays
  quiet = of(samples).filter(run => is_quiet(run.size, samples.size))
  longest = quiet.max_by(run => run.size) else return mended
  ceiling = tallest_stray * largest_part(samples.map(x => x.to_complex() - longest.reading))

  for gap in gaps_around(quiet, samples).sorted_by(gap => -gap.beside.size) {
    reading = gap.beside.reading
    errors = mended[gap.start..gap.end].map(x => x.to_complex() - reading)
    count = errors.count(error => not error.is_zero())
    if count <= room and largest_part(errors) <= ceiling {
      mended[gap.start..gap.end].fill(T.from_complex(reading))
      room -= count
    }
  }

  mended
}

// The samples between a quiet run and its neighbor, or an end of the record.
data Gap { start: Size, end: Size, beside: Run }

// Returns the gaps on each side of each quiet run that come back to its reading at their far end.
// That end is two samples, since the farthest may be a stray itself.
fn gaps_around<T: Scalar>(quiet: [Run], samples: [T]) -> List<Gap> {
  proved require are_in_order(quiet, samples.size)

  claim every gap in result { gap.start <= gap.end <= samples.size }

  var gaps = List<Gap>()
  for k, run in quiet {
    start = quiet.get(k - 1)?.end() else 0
    if samples[start..].first_items(2).any(x => x.to_complex() == run.reading) {
      gaps.push(Gap { start, end: run.start, beside: run })
    }

    end = quiet.get(k + 1)?.start else samples.size
    if quiet.get(k + 1)?.reading == run.reading
        or samples[..end].last_items(2).any(x => x.to_complex() == run.reading) {
      gaps.push(Gap { start: run.end(), end, beside: run })
    }
  }

  gaps
}

// Whether the runs follow one another, and all lie in a record of this size.
spec fn are_in_order(runs: [Run], sample_count: Int) -> Bool {
  every k in 0..runs.size {
    runs[k].start + runs[k].size <= sample_count
      and every j in 0..k { runs[j].start + runs[j].size <= runs[k].start }
  }
}

// Sets aside the stray counts that a quiet converter gives now and then, while the signal rests.

import ../numeric/complex { Scalar }
import ../numeric/scale { largest_part }
import ./rest { is_rest }
import ./runs { Run }

// Any more than this could be a faint tone, which noise lifts over half a step now and then.
const most_strays = 10

// As a share of the signal's height. Anything taller is taken for part of the signal.
const tallest_stray = 0.25

// Puts a few stray counts back to the reading of the rest that they're in, starting beside the
// longest rests.
pub fn removed_from<T: Scalar>(samples: [T]) -> List<T> {
  claim result.size == samples.size

  var mended = copy samples, room = most_strays
  rests = runs.of(samples).filter(run => is_rest(run, samples.size))
  longest = rests.max_by(run => run.size) else return mended
  ceiling = tallest_stray * largest_part(samples.map(x => x.to_complex() - longest.reading))

  for gap in gaps_around(rests, samples).sorted_by(gap => -gap.beside.size) {
    reading = gap.beside.reading
    errors = mended[gap.start..gap.end].map(x => x.to_complex() - reading)
    count = errors.count(error => not error.is_zero())
    if count <= room and largest_part(errors) <= ceiling {
      mended[gap.start..gap.end].fill(T.from_complex(reading))
      room -= count
    }
  }

  mended
}

// The samples between a rest and its neighbor, or an end of the record.
data Gap { start: Size, end: Size, beside: Run }

// Returns the gaps on each side of each rest that come back to its reading at their far end. That
// end is two samples, since the farthest may be a stray itself.
fn gaps_around<T: Scalar>(rests: [Run], samples: [T]) -> List<Gap> {
  proved require runs.are_in_order(rests, samples.size)

  claim every gap in result { gap.start <= gap.end <= samples.size }

  var gaps = List<Gap>()
  for k, run in rests {
    start = rests.get(k - 1)?.end() else 0
    if samples[start..].first_items(2).any(x => x.to_complex() == run.reading) {
      gaps.push(Gap { start, end: run.start, beside: run })
    }

    end = rests.get(k + 1)?.start else samples.size
    if rests.get(k + 1)?.reading == run.reading
        or samples[..end].last_items(2).any(x => x.to_complex() == run.reading) {
      gaps.push(Gap { start: run.end(), end, beside: run })
    }
  }

  gaps
}

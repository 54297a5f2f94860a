// The matrix pencil method. A signal is taken to be a sum of terms c * z^n, whose ratios z are its
// poles. This stacks the shifted copies, decides how many poles they show, and solves for those.

import math { pi }
import ../numeric/complex { Complex, Scalar }
import ../numeric/linear { Singular }
import ../numeric/scale
import ./hankel { Hankel }
import ./matching
import ./modes { Mode }
import ./noise { Noise, Strengths }
import ./offset { Offset }
import ./shift { are_alike }
import ./steps { Steps }

pub const default_limit = 64

// Most signals need only this many singular values.
const first_block = 16

// The last few vectors of a block converge slowly, so they're only used to measure the noise.
const margin = 4

// The halves of an oscillation that fades within a few cycles can differ by this much.
const mirror_ratio = 4.0

// The weaker half has to explain as much as the noise in this many samples. Its two unknowns would
// explain about 2 by chance.
const mirror_gain = 10.0

pub data Found {
  poles: List<Complex>,

  // The weakest pole's singular value over the noise's largest. It's 0 if either is missing.
  clearance: F64,

  // There's noise above the least that the clues allow, so rounding isn't what hides weaker poles.
  is_noisy: Bool,

  // The poles showed best with sample n weighted by exp(tilt * n).
  tilt: F64 = 0.0,
}

// Returns the poles that stand above the noise. It looks for a few more than the limit, so that the
// caller can tell whether the limit is passed.
pub fn find<T: Scalar>(
  samples: [T],
  noise: Noise,
  limit: Size,
  offset: Offset = :absent,
  steps: Steps = Steps {},
) -> Found {
  require samples.size > offset.unknown_count()
  proved require steps.suits(samples.size)

  claim if succeeds {
    2 * result.poles.size + offset.unknown_count() <= samples.size
  }

  hankel = Hankel<T>.new(samples, offset)
  sample_count = samples.size - offset.unknown_count()
  largest_sample = scale.largest_part(samples)

  // An offset may leave less than its own rounding, and that can be too small to square.
  if hankel.energy <= (F64.epsilon() * largest_sample).powi(2) {
    return Found { poles: [], clearance: 0.0, is_noisy: false }
  }

  // A low limit mustn't hide the drop to the noise, or the poles that it allows would be lost too.
  depth = min(hankel.value_count(), max(limit, default_limit) + 2 * margin)
  var block = min(depth, first_block)
  loop {
    decreases depth - block

    strongest = hankel.strongest(block)
    values = strongest.map(one => one.value)
    strengths = Strengths { sample_count, values, energy: hankel.energy, largest_sample }
    count = strengths.count_poles(noise)
    needed = matching.fewest_needed(strongest[..count], samples, offset, steps)

    // Once the values are down to the rounding's own, a deeper search would only find more such.
    is_enough =
      needed <= block - margin and (needed < count or not strengths.could_hide_poles(noise, depth))
    if is_enough or block >= depth {
      return solve(samples, offset, steps, strongest, strengths, noise, needed)
    }

    block = min(depth, 3 * block)
  }
}

// Solves for the `needed` strongest poles and any short tone, keeping real oscillations whole.
fn solve<T: Scalar>(
  samples: [T],
  offset: Offset,
  steps: Steps,
  strongest: [Singular<T>],
  strengths: Strengths,
  noise: Noise,
  needed: Size,
) -> Found {
  require needed <= min(strongest.size, strengths.sample_count / 2)
  require strongest.size == strengths.values.size
  require samples.size == strengths.sample_count + offset.unknown_count()
  proved require are_alike(strongest), steps.suits(samples.size)

  claim if succeeds {
    2 * result.poles.size + offset.unknown_count() <= samples.size
  }

  usable = strongest.first_items(strengths.sample_count / 2)
  count = strengths.count_poles(noise)
  var kept = needed
  if kept == count and noise is :unknown(_) and steps.fixed is not none {
    kept = matching.with_short_tone(usable, count, samples, offset, steps)
  }

  if T.is_real()
      and 0 < kept < usable.size
      and ends_with_mirror(usable[..kept + 1], samples, offset) {
    kept += 1
  }

  is_noisy =
    noise is :unknown(clues) and strengths.count_poles(:known(clues.at_least)) > count + margin

  values = strengths.values
  clearance = if 0 < kept < values.size { values[kept - 1] / values[kept] } else { 0.0 }
  poles = shift.poles_of(usable[..kept], offset, samples.size)
  Found { poles, clearance, is_noisy }
}

// Whether the last value is the weaker half of a real oscillation. If the noise's ceiling fell
// between the halves, the stronger would come out alone, as a plain exponential that isn't there.
fn ends_with_mirror<T: Scalar>(signal: [Singular<T>], samples: [T], offset: Offset) -> Bool {
  require signal.size >= 2
  proved require are_alike(signal)

  last = signal.size - 1
  if signal[last].value <= signal[last - 1].value / mirror_ratio { return false }

  with_last = shift.modes_of(signal, offset, samples.size)
  without = shift.modes_of(signal[..last], offset, samples.size)
  if with_last.size != without.size { return false }

  // Drift can pair with a strong constant, as a wave that's too slow to show in the record.
  if wave_count(with_last, samples.size) <= wave_count(without, samples.size) { return false }

  // Noise can pair with a true exponential too, but then the fit is hardly better.
  ratio = linear.length(modes.unexplained(without, samples, offset))
    / linear.length(modes.unexplained(with_last, samples, offset))
  ratio * ratio > 1.0 + mirror_gain / F64(samples.size)
}

// Counts the oscillations that make at least half a cycle in a record of this size.
fn wave_count(found: [Mode], size: Size) -> Size {
  found.count(mode => mode.is_pair and mode.turn * F64(size) >= pi)
}

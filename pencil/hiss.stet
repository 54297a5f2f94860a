// Measures the white noise at a record's end, without knowing its tones.
//
// In a sum of tones, each sample follows from those before it. So what can't be predicted is noise.

import ../numeric/complex { Scalar }
import ../numeric/linear
import ../numeric/scale { normalize, root_mean_square }

// A short stretch keeps clear of the louder samples' rounding, but has room for only a third as
// many poles as it has samples.
const stretches = [24, 48, 96, 192]

// Returns the noise's standard deviation, or 0 if the samples' own rounding accounts for it, or
// if they're too few to tell it from their tones.
pub fn at_end<T: Scalar>(samples: [T], rounding_deviations: [F64]) -> F64 {
  if samples.size < stretches[0] { return 0.0 }

  var least = F64.infinity()
  for size in stretches {
    errors = prediction_errors(samples.last_items(size))
    deviation = root_mean_square(errors)
    if deviation >= least / 2.0 { continue }
    if deviation <= 3.0 * root_mean_square(rounding_deviations.last_items(errors.size)) {
      return 0.0
    }

    least = deviation
  }

  least
}

// Predicts each of the last two thirds of the samples from the third before it, by least squares.
fn prediction_errors<T: Scalar>(samples: [T]) -> List<T> {
  (scaled, exponent) = normalize(samples)
  order = scaled.size / 3
  var errors = copy scaled[order..]
  var earlier = List.filled_by(order, j => copy scaled[j..j + errors.size])
  _ = linear.orthonormalize(edit earlier)
  _ = linear.project_out(edit errors, earlier)

  // There's a weight for every two errors, so the fit takes half of the noise's energy.
  errors.map(x => T.from_complex(x.to_complex().ldexp(exponent)) * F64(2).sqrt())
}

// Keeps very large and very small numbers from overflowing or underflowing when they're squared.

import math
import ./complex { Complex, Scalar }
import ./linear

// Divides finite values by the power of two that brings the largest near 1, and returns its
// exponent too. The largest counts as no less than `at_least`.
pub fn normalize<T: Scalar>(values: [T], at_least: F64 = 0.0) -> (List<T>, Int) {
  claim result.0.size == values.size
  claim -1100 <= result.1 <= 1100

  (_, exponent) = max(largest_part(values), at_least).frexp()
  (values.map(x => T.from_complex(x.to_complex().ldexp(-exponent))), exponent)
}

// The size of the largest real or imaginary part.
pub fn largest_part<T: Scalar>(values: [T]) -> F64 {
  var largest = 0.0
  for x in values {
    largest = max(largest, max(x.to_complex().re.abs(), x.to_complex().im.abs()))
  }

  largest
}

// The largest distance from 0.
pub fn peak<T: Scalar>(samples: [T]) -> F64 {
  var largest = 0.0
  for x in samples { largest = max(largest, x.to_complex().abs()) }
  largest
}

// Halfway between the least and the greatest, in each part. It's 0 for no values.
pub fn midrange<T: Scalar>(values: [T]) -> T {
  first = values.first() else return T(0.0)
  var low = first.to_complex(), high = low
  for x in values {
    z = x.to_complex()
    low = Complex { re: min(low.re, z.re), im: min(low.im, z.im) }
    high = Complex { re: max(high.re, z.re), im: max(high.im, z.im) }
  }

  T.from_complex(low / 2.0 + high / 2.0)
}

// The sums are exact, so that the rounding doesn't grow with the record's length.
pub fn mean<T: Scalar>(values: [T]) -> Complex {
  re = math.exact_sum(values.map(x => x.to_complex().re))
  im = math.exact_sum(values.map(x => x.to_complex().im))
  Complex { re, im } / F64(values.size)
}

// It's 0 for no values, and infinite if any of them isn't finite.
pub fn root_mean_square<T: Scalar>(values: [T]) -> F64 {
  if values.is_empty() { return 0.0 }
  if values.any(x => not x.to_complex().is_finite()) { return F64.infinity() }

  (scaled, exponent) = normalize(values)
  (linear.length(scaled) / F64(values.size).sqrt()).ldexp(exponent)
}

// Multiplies item n by exp(tilt * n).
pub fn tilted<T: Scalar>(values: [T], tilt: F64) -> List<T> {
  claim result.size == values.size

  List.filled_by(values.size, n => values[n] * (tilt * F64(n)).exp())
}

// The fast Fourier transform, for sizes that are powers of two.

import math { pi }
import ./complex { Complex }

// The pass that joins blocks of h items uses twiddles[h..2 * h].
pub type Fourier { twiddles: List<Complex> }

// Prepares the smallest transform that has room for this many items.
pub fn Fourier.new(room: Size) -> Fourier {
  claim result.size() >= room

  var twiddles: List<Complex> = [Complex(1.0)]
  while twiddles.size < room {
    half = twiddles.size
    twiddles.extend(List.filled_by(half, k => Complex.polar(1.0, -pi * F64(k) / F64(half))))
  }

  Fourier { twiddles }
}

pub fn Fourier.size(self) -> Size { @twiddles.size }

// Replaces the values with their spectrum, in bit-reversed order. A convolution only multiplies
// spectra item by item, so it would gain nothing from sorting them.
pub fn Fourier.forward(self, edit values: [Complex]) {
  require values.size == @size()

  var half = values.size / 2
  while half >= 1 {
    twiddles = @twiddles[half..2 * half]
    for block in 0..values.size / (2 * half) {
      start = 2 * half * block
      for k, twiddle in twiddles {
        (a, b) = (values[start + k], values[start + half + k])
        values[start + k] = a + b
        values[start + half + k] = (a - b) * twiddle
      }
    }

    half /= 2
  }
}

// Undoes `forward`.
pub fn Fourier.inverse(self, edit values: [Complex]) {
  require values.size == @size()

  var half = 1
  while half <= values.size / 2 {
    twiddles = @twiddles[half..2 * half]
    for block in 0..values.size / (2 * half) {
      start = 2 * half * block
      for k, twiddle in twiddles {
        (a, b) = (values[start + k], values[start + half + k] * twiddle.conj())
        values[start + k] = a + b
        values[start + half + k] = a - b
      }
    }

    half *= 2
  }

  scale = 1.0 / F64(values.size)
  for edit value in values { value = value * scale }
}

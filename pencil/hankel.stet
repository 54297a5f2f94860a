// The matrix of a signal's shifted copies: column j is the signal from sample j on.
//
// The matrix is as near to square as it can be, so that its columns span half of the record,
// however finely that was sampled. It's never written out. Multiplying by it is a convolution, and
// only its largest singular values are needed.

import random
import ../numeric/complex { Complex, Scalar }
import ../numeric/fourier { Fourier }
import ../numeric/linear { Singular, has_rows }

// Each pass shrinks a vector's error by the square of how far its value stands above the noise.
const refining_passes = 3

pub type Hankel<T: Scalar> {
  pub readonly rows: Size,
  pub readonly columns: Size,

  // The sum of the squares of all the entries, and so of all the singular values.
  pub readonly energy: F64,
  fourier: Fourier,
  spectrum: List<Complex>,
}
  claim 0 < @columns <= @rows and @rows + @columns - 1 <= @spectrum.size
  claim @spectrum.size == @fourier.size()

pub fn Hankel.new(samples: [T]) -> Hankel<T> {
  require samples.size > 0

  claim result.columns == (samples.size + 1) / 2

  columns = (samples.size + 1) / 2
  var energy = 0.0
  for n, x in samples {
    energy += F64(min(n + 1, samples.size - n)) * (x.conj() * x).real()
  }

  fourier = Fourier.new(samples.size)
  var spectrum = samples.map(x => x.to_complex())
  spectrum.grow_to(fourier.size(), Complex(0.0))
  fourier.forward(edit spectrum)
  Hankel { rows: samples.size + 1 - columns, columns, energy, fourier, spectrum }
}

// Returns the largest singular values, by subspace iteration. Those that stand out are accurate,
// and the rest may be a little low. If the count is that of the columns, all are accurate.
pub fn Hankel.strongest(self, count: Size) -> List<Singular<T>> {
  require count <= @columns

  claim if succeeds {
    result.size == count and every one in result { one.vector.size == @rows }
  }

  // The seed is fixed so that the same samples always give the same answer.
  var rng = random.new(1)
  var block = List.filled_by(count, _ => List.filled_by(@columns, _ => T(rng.float() - 0.5)))
  _ = linear.orthonormalize(edit block)

  if count < @columns {
    for _ in 0..refining_passes {
      invariant block.size == count and has_rows(block, @columns)

      for edit vector in block { vector = @times(vector) }
      _ = linear.orthonormalize(edit block)
      for edit vector in block { vector = @adjoint_times(vector) }
      _ = linear.orthonormalize(edit block)
    }
  }

  for edit vector in block { vector = @times(vector) }
  linear.singular_values(block)
}

// Multiplies by the matrix, or by its transpose, whichever fits the vector.
fn Hankel.times(self, vector: [T]) -> List<T> {
  require vector.size == @columns or vector.size == @rows

  claim result.size == @rows + @columns - vector.size

  var work = List.filled(@spectrum.size, Complex(0.0))
  for j, x in vector { work[vector.size - 1 - j] = x.to_complex() }

  @fourier.forward(edit work)
  for k, bin in @spectrum { work[k] = work[k] * bin }
  @fourier.inverse(edit work)

  // The convolution wraps around, but only into the items before these.
  work[vector.size - 1..@rows + @columns - 1].map(z => T.from_complex(z))
}

fn Hankel.adjoint_times(self, vector: [T]) -> List<T> {
  require vector.size == @rows

  claim result.size == @columns

  @times(vector.map(x => x.conj())).map(x => x.conj())
}

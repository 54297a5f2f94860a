// The matrix of a signal's shifted copies: column j is the signal from sample j on.
//
// The matrix is as near to square as it can be, so that its columns span half of the record,
// however finely that was sampled. It's never written out. Multiplying by it is a convolution, and
// only its largest singular values are needed.
//
// An unknown offset adds the same to every column, so taking the mean column from each one removes
// it, whatever its level. What's left still spans the tones' own sequences. That uses up one
// column, so the matrix gets the shape that leaves it like one of a record with one sample fewer.

import random
import ../numeric/complex { Complex, Scalar }
import ../numeric/fourier { Fourier }
import ../numeric/linear { Singular, has_rows }
import ./offset { Offset }

// Each pass shrinks a vector's error by the square of how far its value stands above the noise.
const refining_passes = 3

pub type Hankel<T: Scalar> {
  pub readonly rows: Size,
  pub readonly columns: Size,

  // The sum of the squares of all the entries, and so of all the singular values.
  pub readonly energy: F64,
  fourier: Fourier,
  spectrum: List<Complex>,

  // Each row has its part along these taken out.
  offset_basis: List<List<T>>,
}
  claim has_rows(@offset_basis, @columns)
  claim 0 < @columns - @offset_basis.size <= @rows and @rows + @columns - 1 <= @spectrum.size
  claim @spectrum.size == @fourier.size()

// The size of each column of a record's matrix, and so of each of its singular vectors.
pub fn vector_size(sample_count: Size, offset: Offset) -> Int {
  (sample_count - offset.unknown_count()) / 2 + 1
}

pub fn Hankel.new(samples: [T], offset: Offset = :absent) -> Hankel<T> {
  require samples.size > offset.unknown_count()

  claim result.value_count() == (samples.size - offset.unknown_count() + 1) / 2
  claim result.rows == vector_size(samples.size, offset)
    and result.rows + result.columns == samples.size + 1

  // Most of an unknown offset goes here too, or a large one would swamp the sums with its rounding.
  centered = offset.removed_from(samples)
  columns = (samples.size + offset.unknown_count() + 1) / 2
  var energy = 0.0
  for n, x in centered {
    energy += F64(min(n + 1, samples.size - n)) * (x.conj() * x).real()
  }

  fourier = Fourier.new(samples.size)
  var spectrum = centered.map(x => x.to_complex())
  spectrum.grow_to(fourier.size(), Complex(0.0))
  fourier.forward(edit spectrum)

  offset_basis = offset.basis<T>(columns)
  var hankel = Hankel {
    rows: samples.size + 1 - columns,
    columns,
    energy,
    fourier,
    spectrum,
    offset_basis,
  }

  for vector in offset_basis {
    hankel.energy -= linear.length(hankel.convolve(vector)).powi(2)
  }

  hankel
}

// How many singular values the matrix has.
pub fn Hankel.value_count(self) -> Size { @columns - @offset_basis.size }

// Returns the largest singular values, by subspace iteration. Those that stand out are accurate,
// and the others may be a little low. If all are asked for, all are accurate.
pub fn Hankel.strongest(self, count: Size) -> List<Singular<T>> {
  require count <= @value_count()

  claim if succeeds {
    result.size == count and every one in result { one.vector.size == @rows }
  }

  // The seed is fixed so that the same samples always give the same answer.
  var rng = random.new(1)
  var block =
    List.filled_by(count, _ => @without_offset(List.filled_by(@columns, _ => T(rng.float() - 0.5))))
  _ = linear.orthonormalize(edit block)

  if count < @value_count() {
    for _ in 0..refining_passes {
      invariant block.size == count and has_rows(block, @columns)

      @multiply(edit block)
      _ = linear.orthonormalize(edit block)
      @multiply_by_adjoint(edit block)
      _ = linear.orthonormalize(edit block)
    }
  }

  @multiply(edit block)
  linear.singular_values(block)
}

// Multiplies by the plain shifted copies, or by their transpose, whichever fits the vector.
fn Hankel.convolve(self, vector: [T]) -> List<T> {
  require vector.size == @columns or vector.size == @rows

  claim result.size == @rows + @columns - vector.size

  var work = List.filled(@spectrum.size, Complex(0.0))
  for j, x in vector { work[vector.size - 1 - j] = x.to_complex() }

  @fourier.forward(edit work)
  for k, bin in @spectrum { work[k] = work[k] * bin }
  @fourier.inverse(edit work)

  // The convolution wraps around, but only into the items before these.
  work[vector.size - 1..@rows + @columns - 1].map(z => T.from_complex(z))
}

fn Hankel.without_offset(self, take row: List<T>) -> List<T> {
  require row.size == @columns

  claim result.size == @columns

  var remainder = row
  _ = linear.project_out(edit remainder, @offset_basis)
  remainder
}

fn Hankel.multiply(self, edit block: [List<T>]) {
  proved require has_rows(block, @columns)

  claim has_rows(block, @rows)

  for edit vector in block { vector = @convolve(@without_offset(vector)) }
}

fn Hankel.multiply_by_adjoint(self, edit block: [List<T>]) {
  proved require has_rows(block, @rows)

  claim has_rows(block, @columns)

  for edit vector in block { vector = @along(vector) }
}

// Returns how much of each column lies along the vector.
pub fn Hankel.along(self, vector: [T]) -> List<T> {
  require vector.size == @rows

  claim result.size == @columns

  @without_offset(@convolve(vector.map(x => x.conj())).map(x => x.conj()))
}

// Solves the pencil, which turns a matrix's strongest singular vectors into poles.

import ../numeric/complex { Complex, Scalar }
import ../numeric/eigen
import ../numeric/linear { LeastSquares, Singular }
import ./modes { Mode }
import ./offset { Offset }

// Returns a pole for each vector, to fit to a record of this size.
pub fn poles_of<T: Scalar>(signal: [Singular<T>], offset: Offset, size: Size) -> List<Complex> {
  proved require are_alike(signal)

  claim if succeeds { result.size == signal.size }

  modes.clear_of_offset(solve_pencil(signal), offset, size)
}

pub fn modes_of<T: Scalar>(signal: [Singular<T>], offset: Offset, size: Size) -> List<Mode> {
  proved require are_alike(signal)

  modes.of_poles<T>(poles_of(signal, offset, size), size)
}

// The vectors span the sequences z^n. Moving on by one sample multiplies each of those by its z, so
// the poles are the eigenvalues of the matrix that moves the vectors on.
fn solve_pencil<T: Scalar>(signal: [Singular<T>]) -> List<Complex> {
  proved require are_alike(signal)

  claim if succeeds { result.size == signal.size }

  earlier = LeastSquares<T>.new(signal.map(one => copy one.vector[..one.vector.size - 1]))
  shift = signal.map(one => earlier.solve(one.vector[1..]))
  eigen.eigenvalues(shift.map(column => column.map(x => x.to_complex())))
}

// Whether the vectors all have one size, which isn't 0.
pub spec fn are_alike<T: Scalar>(signal: [Singular<T>]) -> Bool {
  every one in signal { 0 < one.vector.size == signal[0].vector.size }
}

// The eigenvalues of a small square matrix, by the shifted QR algorithm.

import math
import ./complex { Complex }
import ./linear { NoConvergence }

// The matrix's rows. Its columns do as well, since transposing keeps the eigenvalues.
type Matrix = List<List<Complex>>

pub spec fn is_square(rows: [List<Complex>], size: Int) -> Bool {
  rows.size == size and every row in rows { row.size == size }
}

// An eigenvalue usually takes about 3 steps, and a repeated one a few dozen.
const max_steps = 1000

// Returns every eigenvalue, as often as it's repeated, in no particular order.
pub fn eigenvalues(take matrix: Matrix) -> List<Complex> {
  proved require is_square(matrix, matrix.size)

  claim if succeeds { result.size == (old matrix).size }

  var rows = matrix
  size = rows.size
  negligible = F64.epsilon() * math.sum_of(rows, row => linear.length(row))
  reduce_to_hessenberg(edit rows)

  var found = List<Complex>()
  for last in reverse 0..size { found.push(isolate(edit rows, last, negligible)) }

  found
}

// A unitary change of two coordinates.
type Rotation { cosine: Complex, sine: Complex }

// Returns the rotation that takes (kept, cleared) to (their length, 0).
fn Rotation.clearing(kept: Complex, cleared: Complex) -> Rotation {
  length = kept.abs().hypot(cleared.abs())
  if length == 0.0 { return Rotation { cosine: Complex(1.0), sine: Complex(0.0) } }
  Rotation { cosine: kept / length, sine: cleared / length }
}

// Mixes rows i and i + 1, and then makes the inverse change to those columns, which keeps the
// eigenvalues.
fn Rotation.apply(self, edit rows: Matrix, i: Size) {
  require i + 1 < rows.size
  proved require is_square(rows, rows.size)

  claim is_square(rows, (old rows).size)

  for k in 0..rows.size {
    (a, b) = (rows[i][k], rows[i + 1][k])
    rows[i][k] = @cosine.conj() * a + @sine.conj() * b
    rows[i + 1][k] = @cosine * b - @sine * a
  }

  for edit row in rows {
    (a, b) = (row[i], row[i + 1])
    row[i] = a * @cosine + b * @sine
    row[i + 1] = b * @cosine.conj() - a * @sine.conj()
  }
}

// Makes one entry zero, by mixing its row with the one above.
fn clear_entry(edit rows: Matrix, row: Size, column: Size) {
  require 0 < row < rows.size, column < rows.size
  proved require is_square(rows, rows.size)

  claim is_square(rows, (old rows).size)

  Rotation.clearing(rows[row - 1][column], rows[row][column]).apply(edit rows, row - 1)
  rows[row][column] = Complex(0.0)
}

// Clears everything below the subdiagonal.
fn reduce_to_hessenberg(edit rows: Matrix) {
  proved require is_square(rows, rows.size)

  claim is_square(rows, (old rows).size)

  size = rows.size
  for column in 0..size {
    for row in reverse column + 2..size { clear_entry(edit rows, row, column) }
  }
}

// Iterates until row `last` has only its diagonal entry left, and returns that eigenvalue. The rows
// after it have to be done already.
fn isolate(edit rows: Matrix, last: Size, negligible: F64) -> Complex {
  require last < rows.size
  proved require is_square(rows, rows.size)

  claim is_square(rows, (old rows).size)

  for step in 1..=max_steps {
    var first = last
    while first > 0 and rows[first][first - 1].abs() > negligible { first -= 1 }
    if first > 0 { rows[first][first - 1] = Complex(0.0) }
    if first == last { return rows[last][last] }

    // The usual shift can go round in a cycle, as it does on a permutation matrix.
    shift = if step % 10 == 0 {
      rows[last][last] + Complex.polar(rows[last][last - 1].abs(), F64(step))
    } else {
      wilkinson_shift(rows, last)
    }

    Rotation.clearing(rows[first][first] - shift, rows[first + 1][first]).apply(edit rows, first)
    for row in first + 2..=last { clear_entry(edit rows, row, row - 2) }
  }

  fail NoConvergence {}
}

// Returns the eigenvalue of the 2 by 2 block that ends at `last` which is nearer to its last entry.
fn wilkinson_shift(rows: Matrix, last: Size) -> Complex {
  require 0 < last < rows.size
  proved require is_square(rows, rows.size)

  corner = rows[last][last]
  half_gap = (rows[last - 1][last - 1] - corner) / 2.0
  product = rows[last - 1][last] * rows[last][last - 1]
  root = (half_gap * half_gap + product).sqrt()
  (plus, minus) = (half_gap + root, half_gap - root)
  larger = if plus.abs() >= minus.abs() { plus } else { minus }
  if larger.abs() == 0.0 { corner } else { corner - product / larger }
}

// Least squares and singular values, for real or complex matrices that have few columns.
//
// A matrix is a list of its columns. The callers scale their numbers to about 1, so squares don't
// overflow here.

import math
import ./complex { Scalar }

// An iteration used up its steps before it settled.
pub data NoConvergence {}

// A column adds nothing to those before it if only this much of its length is new.
const dependent_below = 1e-14

// Jacobi's method converges quadratically, and usually needs fewer than 10 sweeps.
const max_sweeps = 100

// Whether every column has this many rows.
pub spec fn has_rows<T: Exact>(columns: [List<T>], rows: Int) -> Bool {
  every column in columns { column.size == rows }
}

// The first column's size, or 0 if there is none.
pub spec fn row_count<T: Exact>(columns: [List<T>]) -> Int {
  if columns.size == 0 { 0 } else { columns[0].size }
}

// Conjugates `a`.
pub simd fn dot<T: Scalar>(a: [T], b: [T]) -> T {
  require a.size == b.size

  math.sum_of_pairs(a, b, (x, y) => x.conj() * y)
}

pub fn length<T: Scalar>(vector: [T]) -> F64 { dot(vector, vector).real().sqrt() }

pub simd fn add_multiple<T: Scalar>(edit target: [T], factor: T, source: [T]) {
  require target.size == source.size

  for i in 0..target.size { target[i] += factor * source[i] }
}

// Returns the sum of the columns, each times its weight.
pub fn combine<T: Scalar>(columns: [List<T>], weights: [T]) -> List<T> {
  require columns.size == weights.size, columns.size > 0
  proved require has_rows(columns, row_count(columns))

  claim result.size == row_count(columns)

  var sum = List.filled(columns[0].size, T(0.0))
  for j, column in columns { add_multiple(edit sum, weights[j], column) }
  sum
}

// Removes a vector's parts along some orthonormal columns, and returns how much of each it had.
pub fn project_out<T: Scalar>(edit vector: [T], basis: [List<T>]) -> List<T> {
  proved require has_rows(basis, vector.size)

  claim result.size == basis.size

  var parts = List.filled(basis.size, T(0.0))

  // The second pass removes what rounding left in the first.
  for _ in 0..2 {
    for j, column in basis {
      part = dot(column, vector)
      add_multiple(edit vector, -part, column)
      parts[j] += part
    }
  }

  parts
}

// Replaces a matrix with the Q of its QR factorization, and returns R. A column that depends on
// those before it becomes zero, and so does its row of R.
pub fn orthonormalize<T: Scalar>(edit columns: [List<T>]) -> List<List<T>> {
  spec rows = row_count(old columns)

  proved require has_rows(columns, row_count(columns))

  claim has_rows(columns, rows)
  claim result.size == columns.size and has_rows(result, columns.size)

  var triangle = List<List<T>>()
  for j in 0..columns.size {
    whole = length(columns[j])
    var parts = project_out(edit columns[j], columns[..j])
    rest = length(columns[j])
    if rest > dependent_below * whole {
      for edit x in columns[j] { x = x / rest }
      parts.push(T(rest))
    } else {
      columns[j].fill(T(0.0))
    }

    parts.grow_to(columns.size, T(0.0))
    triangle.push(parts)
  }

  triangle
}

// A factorized matrix, which can be fitted to any number of targets.
pub type LeastSquares<T: Scalar> { basis: List<List<T>>, triangle: List<List<T>> }
  claim @triangle.size == @basis.size and has_rows(@triangle, @basis.size)

pub spec fn LeastSquares.has_shape(self, rows: Int, columns: Int) -> Bool {
  has_rows(@basis, rows) and @basis.size == columns
}

pub spec fn LeastSquares.column_count(self) -> Int { @basis.size }

pub fn LeastSquares.new(take columns: List<List<T>>) -> LeastSquares<T> {
  proved require has_rows(columns, row_count(columns))

  claim result.has_shape(row_count(old columns), (old columns).size)

  var basis = columns
  triangle = orthonormalize(edit basis)
  LeastSquares { basis, triangle }
}

// Returns the weights that bring the columns' sum nearest to the target. A column that depends on
// those before it gets a weight of 0.
pub fn LeastSquares.solve(self, target: [T]) -> List<T> {
  proved require @has_shape(target.size, @column_count())

  claim result.size == @column_count()

  var rest = copy target
  var weights = project_out(edit rest, @basis)
  for j, column in reverse @triangle {
    weight = if column[j].real() > 0.0 { weights[j] / column[j].real() } else { T(0.0) }
    weights[j] = weight
    add_multiple(edit weights[..j], -weight, column[..j])
  }

  weights
}

// A singular value, and its left singular vector. The vector is zero if the value is.
pub data Singular<T: Scalar> { value: F64, vector: List<T> }

// Returns a singular value for each column, from the largest down.
pub fn singular_values<T: Scalar>(take columns: List<List<T>>) -> List<Singular<T>> {
  spec rows = row_count(old columns)

  proved require has_rows(columns, row_count(columns))

  claim if succeeds {
    result.size == (old columns).size and every one in result { one.vector.size == rows }
  }

  var basis = columns
  var triangle = orthonormalize(edit basis)
  rotate_until_orthogonal(edit triangle)

  var found = List<Singular<T>>()
  for column in triangle {
    value = length(column)
    direction = if value > 0.0 { column.map(x => x / value) } else { column }
    found.push(Singular { value, vector: combine(basis, direction) })
  }

  found.sort_by(singular => -singular.value)
  found
}

// This is the one-sided Jacobi method, which keeps small singular values accurate.
fn rotate_until_orthogonal<T: Scalar>(edit columns: [List<T>]) {
  proved require has_rows(columns, columns.size)

  claim has_rows(columns, columns.size)

  // Where the rank is short, some columns shrink forever and never become orthogonal.
  negligible = F64.epsilon().powi(2) * math.sum_of(columns, column => length(column))

  for _ in 0..max_sweeps {
    var is_settled = true
    for q in 1..columns.size {
      for p in 0..q {
        if rotate_pair(edit columns[..q][p], edit columns[q], negligible) { is_settled = false }
      }
    }

    if is_settled { return }
  }

  fail NoConvergence {}
}

// Rotates two columns until they're orthogonal. Returns false if there was nothing to do.
fn rotate_pair<T: Scalar>(edit a: [T], edit b: [T], negligible: F64) -> Bool {
  require a.size == b.size

  (length_a, length_b) = (length(a), length(b))
  overlap = dot(a, b)
  size = overlap.to_complex().abs()
  tolerance = 4.0 * F64.epsilon() * F64(a.size).sqrt()
  if min(length_a, length_b) <= negligible or size <= tolerance * length_a * length_b {
    return false
  }

  cotangent = (length_b - length_a) * (length_b + length_a) / (2.0 * size)
  tangent = F64(1.0).copysign(cotangent) / (cotangent.abs() + cotangent.hypot(1.0))
  cosine = 1.0 / tangent.hypot(1.0)
  sine = overlap * (tangent * cosine / size)
  for i in 0..a.size {
    (a[i], b[i]) = (a[i] * cosine - b[i] * sine.conj(), a[i] * sine + b[i] * cosine)
  }

  true
}

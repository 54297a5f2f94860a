import random
import ./complex { Complex }

fn random_columns(seed: Int, rows: Size, count: Size) -> List<List<Complex>> {
  var rng = random.new(seed)
  List.filled_by(count, _ => List.filled_by(rows, _ => Complex {
    re: rng.normal(),
    im: rng.normal(),
  }))
}

test "least squares finds the best line through some points" {
  line =
    LeastSquares<F64>.new([[1.0, 1.0, 1.0, 1.0], [1.0, 2.0, 3.0, 4.0]]).solve([6.0, 5.0, 7.0, 10.0])
  expect line[0].is_near(3.5, 1e-14) and line[1].is_near(1.4, 1e-14)
}

test "a column that repeats another, or is zero, gets no weight" {
  columns: List<List<F64>> = [[1.0, 2.0, 0.0], [2.0, 4.0, 0.0], [0.0, 0.0, 0.0], [0.0, 0.0, 1.0]]
  weights = LeastSquares<F64>.new(columns).solve([3.0, 6.0, 5.0])
  expect weights[0].is_near(3.0, 1e-14) and weights[1..] == [0.0, 0.0, 5.0]
}

test "what least squares leaves is orthogonal to every column" (seed: u8) {
  columns = random_columns(seed, 9, 5)
  var rest = copy columns[4]
  weights = LeastSquares<Complex>.new(copy columns[..4]).solve(rest)
  add_multiple(edit rest, Complex(-1.0), combine(columns[..4], weights))
  expect columns[..4].all(column => dot(column, rest).abs() < 1e-12)
}

test "the singular values of a known matrix" {
  found = singular_values<F64>([[3.0, 4.0], [0.0, 5.0]])
  expect found[0].value.is_near(F64(45).sqrt(), 1e-14)
  expect found[1].value.is_near(F64(5).sqrt(), 1e-14)
}

test "singular vectors are orthonormal eigenvectors of A A*, whatever the rank" {
  rank = each(0, 1, 3, 6)
  var columns = random_columns(each(0..10), 8, rank)
  while columns.size < 6 {
    columns.push(columns.first() else List.filled(8, Complex(0.0)))
  }

  found = singular_values(columns)
  expect found[rank..].all(singular => singular.value < 1e-14)
  for j, singular in found[..rank] {
    var image = combine(columns, columns.map(column => dot(column, singular.vector)))
    add_multiple(edit image, Complex(-singular.value * singular.value), singular.vector)
    expect length(image) < 1e-12 and length(singular.vector).is_near(1.0, 1e-14)
    expect found[..j].all(other => dot(other.vector, singular.vector).abs() < 1e-13)
    expect found[..j].all(other => other.value >= singular.value)
  }
}

test "columns that are nearly alike still come out orthogonal" {
  var columns = List.filled_by(8, j => List.filled_by(12, i => 1.0 / F64(i + j + 1)))
  _ = orthonormalize(edit columns)
  for j, column in columns {
    expect length(column).is_near(1.0, 1e-14)
    expect columns[..j].all(other => dot(other, column).abs() < 1e-14)
  }
}

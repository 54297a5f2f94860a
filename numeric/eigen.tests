import random

fn real_matrix(rows: List<List<F64>>) -> Matrix { rows.map(row => row.map(x => Complex(x))) }

fn product(a: Matrix, b: Matrix) -> Matrix { a.map(row => linear.combine(b, row)) }

expect eigenvalues([]).is_empty()

test "a permutation, which stalls the usual shift, has the roots of unity" {
  size = each(1, 2, 3, 4, 9)
  shift = List.filled_by(size, i => List.filled_by(size, j => F64(Int(j == (i + 1) % size))))
  found = eigenvalues(real_matrix(shift))
  for k in 0..size {
    root = Complex.polar(1.0, math.tau * F64(k) / F64(size))
    expect found.count(z => (z - root).abs() < 1e-13) == 1
  }
}

test "a repeated eigenvalue is found each time" {
  // This is the companion matrix of (z - 1)^3. A triple root has only a third of the digits.
  found = eigenvalues(real_matrix([[3.0, -3.0, 1.0], [1.0, 0.0, 0.0], [0.0, 1.0, 0.0]]))
  expect found.count(z => (z - 1.0).abs() < 1e-4) == 3
}

// The first n of these sums determine all n eigenvalues. Entries of -1, 0 and 1 make many matrices
// that are singular or defective.
test "the eigenvalues' powers add up to the traces of the matrix's powers" (seed: u32) {
  var rng = random.new(seed)
  size = rng.between(1, 7)
  is_real = rng.chance(0.5)
  matrix = List.filled_by(size, _ => List.filled_by(size, _ => {
    Complex { re: F64(rng.below(3) - 1), im: if is_real { 0.0 } else { rng.normal() } }
  }))

  found = eigenvalues(matrix)
  var power = copy matrix, powers = copy found
  for n in 1..=size {
    diagonal = List.filled_by(size, i => power[i][i])
    expect (math.sum(powers) - math.sum(diagonal)).abs() < 1e-12 * F64(size).powi(n)
    power = product(power, matrix)
    for i, z in found { powers[i] = powers[i] * z }
  }
}

import math

// The matrix, written out.
fn plain_columns(samples: [Complex]) -> List<List<Complex>> {
  rows = samples.size / 2 + 1
  List.filled_by(samples.size + 1 - rows, j => copy samples[j..j + rows])
}

// Two tones in noise.
fn signal(size: Size) -> List<Complex> {
  var rng = random.new(size)
  List.filled_by(size, n => {
    noise = Complex { re: rng.normal(), im: rng.normal() } * 0.05
    Complex.polar(F64(0.98).powi(n), 0.7 * F64(n)) + Complex.polar(0.2, -2.0 * F64(n)) + noise
  })
}

test "all the singular values, and their energy, match those of the written-out matrix" {
  samples = signal(each(1, 2, 3, 4, 15, 16, 17, 32))
  plain = linear.singular_values(plain_columns(samples))
  hankel = Hankel<Complex>.new(samples)
  found = hankel.strongest(hankel.columns)

  expect found.size == plain.size
  for k, singular in plain { expect found[k].value.is_near(singular.value, 1e-12) }
  expect hankel.energy.is_near(math.sum_of(plain, each_one => each_one.value.powi(2)), 1e-11)
}

test "a small block finds the vectors that stand above the noise" {
  samples = signal(each(99, 100))
  plain = linear.singular_values(plain_columns(samples))
  found = Hankel<Complex>.new(samples).strongest(8)
  for k in 0..2 {
    expect found[k].value.is_near(plain[k].value, 1e-9)
    expect linear.dot(found[k].vector, plain[k].vector).abs().is_near(1.0, 1e-9)
  }
}

test "a real wave has two singular values, and the rest are rounding" {
  found = Hankel<F64>.new(List.filled_by(199, n => (math.pi / 2.0 * F64(n % 4)).cos())).strongest(8)
  expect found[..2].all(singular => singular.value.is_near(50.0, 1e-12))
  expect found[2..].all(singular => singular.value < 1e-12)
}

test "an unknown offset leaves the values of the written-out matrix, less its mean column" {
  samples = signal(each(2, 3, 4, 15, 16)).map(z => z + Complex { re: 30.0, im: -7.0 })
  rows = (samples.size + 1) / 2
  columns = samples.size + 1 - rows
  mean = List.filled_by(rows, i => math.sum_of(samples[i..i + columns], z => z) / F64(columns))
  plain = linear.singular_values(
    List.filled_by(columns, j => List.filled_by(rows, i => samples[i + j] - mean[i]))
  )

  hankel = Hankel<Complex>.new(samples, :unknown(0.0))
  found = hankel.strongest(hankel.value_count())
  expect found.size == columns - 1
  for k, singular in found { expect plain[k].value.is_near(singular.value, 1e-12) }
  expect hankel.energy.is_near(math.sum_of(plain, each_one => each_one.value.powi(2)), 1e-11)
}

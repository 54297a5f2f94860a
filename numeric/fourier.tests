import random

fn reversed_bits(index: Int, size: Int) -> Int {
  if size == 1 { 0 } else { index % 2 * (size / 2) + reversed_bits(index / 2, size / 2) }
}

test "the transform matches its definition, and the inverse undoes it" {
  size = each(1, 2, 4, 64)
  var rng = random.new(1)
  original = List.filled_by(size, _ => Complex { re: rng.normal(), im: rng.normal() })
  fourier = Fourier.new(size)

  var values = copy original
  fourier.forward(edit values)
  for bin in 0..size {
    var sum = Complex(0.0)
    for n, x in original {
      sum += x * Complex.polar(1.0, -2.0 * pi * F64(bin * n) / F64(size))
    }

    expect (values[reversed_bits(bin, size)] - sum).abs() < 1e-11
  }

  fourier.inverse(edit values)
  for n, x in original { expect (values[n] - x).abs() < 1e-14 }
}

expect Fourier.new(64).size() == 64 and Fourier.new(65).size() == 128

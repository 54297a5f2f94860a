test "division undoes multiplication, even where a square would overflow or underflow" {
  a = Complex { re: 3.0, im: -4.0 }
  b = Complex { re: -1.0, im: 2.0 } * each(1.0, 1e200, 1e-200)
  expect (a * b / b - a).abs() < 1e-14
}

test "a square root squares to its number" {
  z = Complex { re: each(-4.0, 0.0, 9.0), im: each(-2.0, 0.0, 5.0) }
  expect (z.sqrt() * z.sqrt() - z).abs() < 1e-14
}

expect Complex { re: 1.0, im: 2.0 } * Complex { re: 3.0, im: 4.0 } == Complex { re: -5.0, im: 10.0 }

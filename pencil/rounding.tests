test "a complex sample's rounding combines that of its two parts, each with its own step" {
  samples = [Complex { re: 30.0, im: 400.0 }, Complex { re: 60.0, im: 800.0 }]
  found = deviations<Complex>(samples, [Complex { re: 3.0, im: 4.0 }, Complex { re: 0.0, im: 2.0 }])
  expect found[0].is_near(5.0 / F64(12).sqrt(), 1e-15)
  expect found[1].is_near(2.0 / F64(12).sqrt(), 1e-15)
}

test "an error counts once for each reading in its run, up to an eighth of the record" {
  moving = List.filled_by(50, n => F64(n * n))
  readings = [7.0, 7.0, 7.0] + moving + List.filled(11, 5.0)
  repeats = part_deviations(readings, List.filled(64, 1.0)).map(x => (12.0 * x * x).round())
  expect repeats == [3.0, 3.0, 3.0] + List.filled(50, 1.0) + List.filled(11, 8.0)
}

test "the run at which a signal has settled has no error" {
  found = part_deviations([9.0, 3.0, 2.0, 2.0, 2.0, 2.0, 2.0], List.filled(7, 1.0))
  expect found[..2].all(x => x > 0.0) and found[2..].all(x => x == 0.0)
}

test "a signal rests at the reading of its many long runs, though another run is longer" {
  counts = List.filled(30, 2.0) + (List.filled(20, 0.0) + [1.0]).repeat(3)
  expect MainRest.of(runs.of(counts)).reading == Complex(0.0)
}

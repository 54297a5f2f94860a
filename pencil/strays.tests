const ringing: List<F64> = [40.0, -17.0, 3.0, 0.0, -2.0, 1.0]

fn zeros(size: Size) -> List<F64> { List.filled(size, 0.0) }

test "strays are put back, even side by side or at either end of the record" {
  clean = zeros(40) + ringing + zeros(60)
  var counts = copy clean
  counts[each(0, 1, 20, 71, 104, 105)] = 1.0
  counts[70] = -3.0
  expect removed_from(counts) == clean
}

test "a signal's own counts aren't strays" {
  pulses = (ringing + zeros(20)).repeat(4)
  stairs = List.filled_by(403, n => F64(n / 20))
  for counts in [pulses, stairs, ringing + zeros(60) + [1.0, 3.0], zeros(0)] {
    expect removed_from(counts) == counts
  }
}

test "no more than ten strays are put back" {
  counts = ringing + (zeros(20) + [1.0]).repeat(13)
  expect removed_from(counts)[ringing.size..].count(count => count != 0.0) == 3
}

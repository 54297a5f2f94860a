// Works out from the samples' decimal digits how finely each one was rounded.

import ../numeric/complex { Complex, Scalar }

// Samples count as rounded if the longest of them has this many significant digits.
const fewest_digits = 3
const most_digits = 12

// A change of units can disturb a float's last digits, as in 4.5200000000000005, so only this many
// are read.
const digits_read = 14

// These cover the rest of an Int's 19 digits.
const powers_of_ten = [1, 10, 100, 1000, 10_000, 100_000]

// The powers of ten of a number's first and last digits that aren't 0. For 45.2 they're 1 and -1.
data Places { first: Power, last: Power }

// A float's digits are all well inside this range.
type Power = Int where -1000 <= it <= 1000

// Returns the step that each part of each sample was rounded to, or none if the samples don't count
// as rounded.
//
// A float keeps no trailing zeros, so each number is taken to have as many digits as the longest.
// But none goes past the finest place that any has, which covers readings with a fixed step too.
pub fn steps<T: Scalar>(samples: [T]) -> List<Complex>? {
  claim if result is some(found) { found.size == samples.size }

  var longest = 0, finest = Int.max_value()
  for sample in samples {
    for part in [sample.to_complex().re, sample.to_complex().im] {
      places = Places.of(part) else continue
      longest = max(longest, places.first - places.last + 1)
      finest = min(finest, places.last)
      if longest > most_digits { return none }
    }
  }

  if longest < fewest_digits { return none }
  samples.map(sample => Complex {
    re: step(sample.to_complex().re, longest, finest),
    im: step(sample.to_complex().im, longest, finest),
  })
}

// Only 0 rounds to 0, however few the significant digits are, so it has no step.
fn step(number: F64, longest: Size, finest: Int) -> F64 {
  places = Places.of(number) else return 0.0
  F64.from_decimal(1, max(places.first + 1 - longest, finest))
}

// It's none for 0.
fn Places.of(number: F64) -> Places? {
  if number == 0.0 { return none }

  (all_digits, exponent) = try number.abs().decimal_digits()
  unread = max(0, length(all_digits) - digits_read)
  unit = powers_of_ten[unread]
  var digits = (all_digits + unit / 2) / unit, last = exponent + unread
  while digits >= 10 and digits % 10 == 0 {
    invariant -400 <= last and last + digit_count(digits) <= 450

    digits /= 10
    last += 1
  }

  Places { first: last + length(digits) - 1, last }
}

fn length(digits: Int) -> Int {
  claim result == digit_count(digits)

  var count = 0, left = digits
  while left > 0 {
    left /= 10
    count += 1
  }

  count
}

spec fn digit_count(number: Int) -> Int {
  claim result >= 0
  claim if number <= Int.max_value() { result <= 19 } by { unfold digit_count(number) 20 }

  if number <= 0 { 0 } else { 1 + digit_count(number / 10) }
}

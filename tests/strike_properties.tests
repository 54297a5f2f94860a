// What holds of starting at the strike for any samples.

import random
import tones { Analysis, Baseline, Complex, Options, analyze, analyze_complex }
import /test/signals { Wave, complex_readings }

const at_strike = Options { start_at_strike: true }
const none_held_back = Options { ..at_strike, held_back: 0 }

// There are few values, so that ties are common.
type Count = Int where -5 <= it <= 5
data Point { re: Count, im: Count }
type Record = List<Point> where it.size <= 12
type Rest = zero | given(Point) | mean

// The strike in whole numbers, which are exact. Each distance is multiplied by the record's size.
fn plain_strike(points: [Point], rest: Rest) -> Int {
  (re, im) = match rest {
    :zero => (0, 0)
    :given(level) => (points.size * level.re, points.size * level.im)
    :mean => (points.sum(point => point.re), points.sum(point => point.im))
  }

  var strike = 0, farthest = 0
  for n, point in points {
    square = (points.size * point.re - re).pow(2) + (points.size * point.im - im).pow(2)
    if square > farthest {
      strike = n
      farthest = square
    }
  }

  strike
}

fn expect_plain_strike(points: [Point], rest: Rest, reading: fn(Int) -> F64) {
  (real_rest, real_baseline, complex_baseline): (Rest, Baseline, Baseline) = match rest {
    :zero => (:zero, :absent, :absent)
    :mean => (:mean, :estimated, :estimated)
    :given(level) => (
      :given(Point { ..level, im: 0 }),
      :given(reading(level.re)),
      :given_complex(Complex { re: reading(level.re), im: reading(level.im) }),
    )
  }

  // In the largest units, a tone or the baseline that it cancels could be too large for a float.
  options = Options { ..none_held_back, noise: F64.max_value(), max_poles: 0 }
  samples = points.map(point => Complex { re: reading(point.re), im: reading(point.im) })
  expect analyze_complex(samples, 1.0, Options { ..options, baseline: complex_baseline }).start
    == plain_strike(points, rest)
  expect analyze(samples.map(z => z.re), 1.0, Options { ..options, baseline: real_baseline }).start
    == plain_strike(points.map(point => Point { ..point, im: 0 }), real_rest)
}

test "the start is the first of the farthest samples, in any units" (points: Record, rest: Rest) {
  for unit in [1.0, 0.1, 1e-200, 5e-324, 1e200, 3.5e307] {
    expect_plain_strike(points, rest, count => F64(count) * unit)
  }
}

test "distances that are too large for a float are still told apart" {
  points = [Point { re: -3, im: each(-5, -4) }, Point { re: -3, im: -5 }, Point { re: -3, im: 0 }]
  expect_plain_strike(points, :given(Point { re: 4, im: 5 }), count => F64(count) * 3.5e307)
}

test "decimal readings tie as they're written" (points: Record, level: Point, amount: i32) {
  for rest in [Rest.mean, Rest.given(level)] {
    expect_plain_strike(points, rest, count => F64.from_decimal(count + amount, -2))
  }
}

test "adding an amount to every sample doesn't break a tie" {
  samples =
    List.filled_by(each(6, 1000), n => if n < 2 { 0.0 } else if n % 2 == 0 { 4.0 } else { -4.0 })
  amount = each(0.1, -0.1, 9.81, -9.81, 1.0 / 3.0, 1023.7)
  options = Options { ..none_held_back, baseline: each(:estimated, :given(amount)) }
  expect analyze(samples.map(x => x + amount), 1.0, options).start == 2
}

test "a sample that's only just farther doesn't tie" {
  expect analyze([1.0, -1.0 - F64.epsilon()], 1.0, none_held_back).start == 1

  options = Options { ..none_held_back, baseline: each(:estimated, :given(9.81)) }
  expect analyze([9.81, 13.81, 5.81], 1.0, options).start == 1
  expect analyze([9.81, 13.81, 5.8099999999999], 1.0, options).start == 2
}

test "the answer is the one for the record that's cut at the start" (seed: u32) {
  var rng = random.new(seed)
  wave = Wave {
    frequency: 0.3 * rng.float(),
    decay_rate: 0.2 * rng.float(),
    phase: 6.0 * rng.float(),
  }

  quiet =
    List.filled_by(rng.between(0, 10), _ => Complex { re: rng.normal(), im: rng.normal() } * 0.01)

  // The quiet samples have all of their digits, so they'd hide the others' rounding.
  complex = quiet + complex_readings([wave], rng.between(0, 24), 1.0, rng.between(2, 15))
  real = complex.map(z => z.re)
  held_back: Size? = if rng.chance(0.5) { rng.between(0, real.size) } else { none }
  options = Options {
    ..at_strike,
    held_back,
    noise: if rng.chance(0.3) { 0.01 } else { none },
    max_poles: rng.between(0, 4),
    baseline: [Baseline.absent, Baseline.estimated, Baseline.given(0.25)][rng.below(3)],
  }

  by_hand = Options {
    ..options,
    start_at_strike: false,
    held_back: held_back else ((real.size + 9) / 10),
  }

  of_real = analyze(real, 1.0, options)
  expect Analysis { ..of_real, start: 0 } == analyze(real[of_real.start..], 1.0, by_hand)
  of_complex = analyze_complex(complex, 1.0, options)
  expect Analysis { ..of_complex, start: 0 }
    == analyze_complex(complex[of_complex.start..], 1.0, by_hand)
}

import math
import random
import ./noise { Clues }

const unknown = Noise.unknown(Clues {})

fn sum_of_powers(poles: [Complex], size: Size) -> List<Complex> {
  List.filled_by(size, n => {
    math.sum_of(poles, z => Complex.polar(z.abs().powi(n), z.angle() * F64(n)))
  })
}

fn are_near(found: [Complex], wanted: [Complex], tolerance: F64) -> Bool {
  found.size == wanted.size and wanted.all(z => found.any(other => (other - z).abs() < tolerance))
}

test "three poles need seven samples, or six if there's known to be no noise" {
  poles = [Complex.polar(0.9, 1.0), Complex.polar(1.1, -2.0), Complex(0.5)]
  expect are_near(find(sum_of_powers(poles, each(7, 8, 50)), unknown, 64).poles, poles, 1e-10)
  expect are_near(find(sum_of_powers(poles, 6), :known(0.0), 64).poles, poles, 1e-10)
}

test "poles of equal strength are all found, though they outnumber the first block" {
  poles = List.filled_by(each(13, 16, 20), k => Complex.polar(1.0, 0.3 * F64(k)))
  expect are_near(find(sum_of_powers(poles, 61), unknown, 64).poles, poles, 1e-10)
}

test "a low limit hides no poles from the search" {
  poles = [Complex.polar(1.0, 1.0), Complex.polar(0.7, -2.0)]
  expect are_near(find(sum_of_powers(poles, 40), unknown, each(0..=2)).poles, poles, 1e-10)
}

test "white noise has no poles" {
  size = each(1, 2, 3, 4, 5, 8, 9, 20, 41)
  var rng = random.new(each(0..10))
  samples = List.filled_by(size, _ => rng.normal())
  expect find(samples, unknown, 64).poles.is_empty()
  expect find(samples, :known(1.0), 64, steps: Steps.allowed_by(samples, 1.0)).poles.is_empty()
}

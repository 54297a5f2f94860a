// Turns poles into modes, and fits each mode's size and phase to the samples.

import math { pi, tau }
import ../numeric/complex { Complex, Scalar }
import ../numeric/linear { LeastSquares }
import ./offset { Offset }

// Less growth than this in one sample is only the rounding of a steady pole.
const steady_below = 1e-12

// About the square root of epsilon, which balances a split's own error against its rounding.
const split_by = 3e-8

// The sequence exp(growth * n) * exp(i * turn * n), where n counts samples.
pub data Mode {
  growth: F64,
  turn: F64,

  // It stands for a pole of a real signal and that pole's mirror image.
  is_pair: Bool = false,
}

// Whether the mode can be part of a real signal.
pub spec fn Mode.is_real(self) -> Bool {
  if @is_pair { not (@turn < 0.0) } else { @turn == 0.0 or @turn == pi }
}

fn Mode.of(pole: Complex) -> Mode { Mode { growth: growth_of(pole.abs()), turn: pole.angle() } }

fn growth_of(ratio: F64) -> F64 {
  // A pole at 0 is a single spike, which decays infinitely fast. A pole at epsilon gives the same
  // samples to within rounding, at a finite rate.
  growth = max(ratio, F64.epsilon()).ln()
  if growth.abs() < steady_below { 0.0 } else { growth }
}

// Returns the modes to fit to a record of this size.
pub fn of_poles<T: Scalar>(poles: [Complex], size: Size) -> List<Mode> {
  claim result.size + result.count(mode => mode.is_pair) == poles.size
  claim if T.is_real() { result.all(mode => mode.is_real()) }

  modes = if T.is_real() { merge_mirrors(poles) } else { poles.map(pole => Mode.of(pole)) }
  split_repeats(modes, size)
}

// Returns the modes of a real signal, whose poles are either real or in conjugate pairs.
fn merge_mirrors(poles: [Complex]) -> List<Mode> {
  claim result.size + result.count(mode => mode.is_pair) == poles.size
  claim every mode in result { mode.is_real() }

  group_mirrors(poles).map(group => group.mode())
}

// The poles that make up one tone of a real signal.
type Group = lone(Complex) | mirrors(Complex, Complex)

fn Group.mode(self) -> Mode {
  claim result.is_real() and result.is_pair == (self is :mirrors(_, _))

  match self {
    :lone(pole) => Mode {
      growth: growth_of(pole.re.abs()),
      turn: if pole.re < 0.0 { pi } else { 0.0 },
    }
    :mirrors(pole, other) => {
      mean = (other + pole.conj()) / 2.0
      Mode { growth: growth_of(mean.abs()), turn: mean.angle().abs(), is_pair: true }
    }
  }
}

// Rounding blurs both real poles and pairs, so a pole is real if it's nearer to its own mirror
// image than any other pole is.
fn group_mirrors(poles: [Complex]) -> List<Group> {
  // No pole is lost or used twice.
  claim every pole: Complex {
    result.sum(group => group.count_of(pole)) == poles.count_of(pole)
  }

  claim result.size + result.count(group => group is :mirrors(_, _)) == poles.size

  // Only mirror images are merged, and none are left apart.
  claim every group in result {
    if group is :mirrors(pole, other) { is_mirrored_by(pole, other) }
  }

  claim has_no_lone_mirrors(result)

  var left = copy poles, groups = List<Group>()
  while left.pop() is some(pole) {
    invariant every one: Complex {
      left.count_of(one) + groups.sum(group => group.count_of(one)) == poles.count_of(one)
    }

    invariant left.size + groups.size + groups.count(group => group is :mirrors(_, _)) == poles.size
    invariant every group in groups {
      if group is :lone(one) {
        every other in left { not is_mirrored_by(one, other) }
      }
    }

    invariant has_no_lone_mirrors(groups)

    mirror = pole.conj()
    nearest = left.find_min_by(other => (other - mirror).abs())
    if nearest is some(k) and (left[k] - mirror).abs() < (pole - mirror).abs() {
      groups.push(:mirrors(pole, left.swap_remove(k)))
    } else {
      groups.push(:lone(pole))
    }
  }

  groups
}

spec fn Group.count_of(self, pole: Complex) -> Int {
  match self {
    :lone(one) => Int(identical(one, pole))
    :mirrors(one, other) => Int(identical(one, pole)) + Int(identical(other, pole))
  }
}

spec fn is_mirrored_by(pole: Complex, other: Complex) -> Bool {
  (other - pole.conj()).abs() < (pole - pole.conj()).abs()
}

spec fn has_no_lone_mirrors(groups: [Group]) -> Bool {
  every k in 0..groups.size {
    every j in 0..k {
      not (groups[j] is :lone(pole) and groups[k] is :lone(other) and is_mirrored_by(pole, other))
    }
  }
}

// A repeated pole, as in critical damping or a ramp, stands for n * z^n. The difference of two
// close modes can match that, but not of two equal ones. Rounding usually splits such a pole, and
// this splits those that it left together.
fn split_repeats(modes: [Mode], size: Size) -> List<Mode> {
  // Only growths change, so no oscillation takes another's place.
  claim every turn: F64 {
    result.count(mode => identical(mode.turn, turn))
      == modes.count(mode => identical(mode.turn, turn))
  }

  claim result.size == modes.size
  claim result.count(mode => mode.is_pair) == modes.count(mode => mode.is_pair)
  claim if modes.all(mode => mode.is_real()) { result.all(mode => mode.is_real()) }

  var split = modes.sorted_by(mode => mode.growth)
  for k in 1..split.size {
    // The gap is measured over the mode's life, or the record's if that's shorter.
    gap = split_by * max(1.0 / F64(size), split[k].growth.abs())
    for j in 0..k {
      if (split[k].growth - split[j].growth).hypot(split[k].turn - split[j].turn) < gap / 2.0 {
        split[k].growth = split[j].growth + gap
      }
    }
  }

  split
}

// An unknown offset has a pole of its own, which a ramp repeats, and a parabola repeats twice. The
// amplitudes that cancel then grow as 1 over the product of the distances from it. So poles that
// crowd it are spread on a circle that's just wide enough for a float to hold their sum.
pub fn clear_of_offset(poles: [Complex], offset: Offset, size: Size) -> List<Complex> {
  claim result.size == poles.size

  :unknown(growth) = offset else return poles
  center = Complex(growth.exp())
  var moved = poles.sorted_by(pole => (pole - center).abs())
  for last in reverse 0..moved.size {
    count = F64(last + 1)
    radius = center.re * max(F64(split_by).pow(1.0 / count) / F64(size), 2.0 * steady_below)
    if (moved[last] - center).abs() < radius {
      for k in 0..=last {
        moved[k] = center - Complex.polar(radius, tau * F64(k) / count)
      }

      break
    }
  }

  moved
}

fn Mode.tilted(self, tilt: F64) -> Mode { Mode { ..self, growth: @growth + tilt } }

// The logarithm of the mode's largest value in a record of this size.
fn Mode.log_peak(self, size: Size) -> F64 { max(0.0, @growth * F64(size - 1)) }

// Returns the mode's samples, scaled to a peak of 1 so that growth can't overflow, times a weight.
fn Mode.samples<T: Scalar>(self, weight: Complex, size: Size) -> List<T> {
  claim result.size == size

  log_peak = @log_peak(size)
  List.filled_by(size, n => {
    T.from_complex(weight * Complex.polar((@growth * F64(n) - log_peak).exp(), @turn * F64(n)))
  })
}

// A mode with its amplitude and phase at the first sample. The amplitude is kept as a logarithm,
// since it may not fit in a float until the samples' scale is put back.
pub data Component { mode: Mode, log_amplitude: F64, phase: F64, strength: F64 }

// Whether it makes less than half a cycle in a record of this size, and stays under the height.
fn Component.is_drift_under(self, height: F64, size: Size) -> Bool {
  @mode.turn.abs() * F64(size) < pi and @log_amplitude + @mode.log_peak(size) < height.ln()
}

pub data Fit {
  // From the strongest down.
  components: List<Component>,

  // The offset's level, or 0 if there's none.
  level: Complex,
}

pub fn Fit.without_drift_under(self, height: F64, size: Size) -> Fit {
  claim result.components.size <= @components.size
  claim result.components.count(one => one.mode.is_pair)
    <= @components.count(one => one.mode.is_pair)
  claim if @components.all(one => one.mode.is_real()) {
    result.components.all(one => one.mode.is_real())
  }

  Fit { ..self, components: @components.filter(one => not one.is_drift_under(height, size)) }
}

// Fits all the modes and any unknown offset together by least squares, with sample n weighted by
// exp(tilt * n). A mode that adds nothing to the others is left out.
pub fn fit<T: Scalar>(modes: [Mode], samples: [T], tilt: F64, offset: Offset = :absent) -> Fit {
  // No mode is used twice.
  claim every mode: Mode {
    result.components.count(one => identical(one.mode, mode)) <= modes.count_of(mode)
  }

  claim result.components.size <= modes.size
  claim result.components.count(component => component.mode.is_pair)
    <= modes.count(mode => mode.is_pair)
  claim if modes.all(mode => mode.is_real()) {
    result.components.all(component => component.mode.is_real())
  }

  size = samples.size
  (target, tilted_offset) = offset.tilt_with(samples, tilt)
  var columns = tilted_offset.columns<T>(size)
  for k, mode in modes {
    invariant linear.has_rows(columns, size)
    invariant columns.size == offset.unknown_count() + k + modes[..k].count(one => one.is_pair)

    columns.push(mode.tilted(tilt).samples<T>(Complex(1.0), size))

    // Real samples have real weights, so an oscillation needs a sine beside its cosine.
    if mode.is_pair {
      columns.push(mode.tilted(tilt).samples<T>(Complex { re: 0.0, im: 1.0 }, size))
    }
  }

  weights = LeastSquares<T>.new(columns).solve(target)
  level = match offset {
    :absent => Complex(0.0)
    :known(given) => given
    :unknown(_) => weights[0].to_complex()
  }

  var components = List<Component>(), column = offset.unknown_count()
  for k, mode in modes {
    invariant column == offset.unknown_count() + k + modes[..k].count(one => one.is_pair)

    var weight = weights[column].to_complex()
    if mode.is_pair { weight.im = weights[column + 1].real() }
    column += if mode.is_pair { 2 } else { 1 }
    if weight.abs() == 0.0 { continue }

    // The weight is the tilted mode's peak, but its strength is measured with no tilt.
    log_tilted_peak = mode.tilted(tilt).log_peak(size)
    peak = weight * (mode.log_peak(size) - log_tilted_peak).exp()
    components.push(Component {
      mode,
      log_amplitude: weight.abs().ln() - log_tilted_peak,
      phase: weight.angle(),
      strength: linear.length(mode.samples<T>(peak, size)),
    })
  }

  components.sort_by(component => -component.strength)
  Fit { components, level }
}

// Returns what's left of each sample once the offset and the modes have been fitted.
pub fn unexplained<T: Scalar>(modes: [Mode], samples: [T], offset: Offset) -> List<T> {
  claim result.size == samples.size

  var remainder = copy samples
  for one in fit(modes, samples, 0.0, offset).components {
    peak = Complex.polar((one.log_amplitude + one.mode.log_peak(remainder.size)).exp(), one.phase)
    linear.add_multiple(edit remainder, T(-1.0), one.mode.samples<T>(peak, remainder.size))
  }

  offset.removed_from(remainder)
}

// Breaks an evenly sampled signal into a few decaying or growing oscillations, by the matrix pencil
// method, and decides how many the data supports.

pub module

import math { tau }
import ./numeric/complex { Scalar }
import ./pencil/modes { Component, Mode }
import ./pencil/poles

pub type Complex = complex.Complex

// One component of a signal. With t counted from the first sample, a real one is
//
//     amplitude * exp(-decay_rate * t) * cos(2 * pi * frequency * t + phase)
//
// and a complex one has exp(i * x) in place of cos(x).
pub type Tone {
  // In cycles per unit of time, so in hertz if the interval is in seconds.
  pub readonly frequency: F64,

  // Per unit of time. It's negative if the tone grows.
  pub readonly decay_rate: F64,
  pub readonly amplitude: F64,

  // In radians, from -pi to pi.
  pub readonly phase: F64,
  pub readonly is_growing: Bool,
}
  claim @is_growing == (@decay_rate < 0.0)
  claim @frequency.is_finite() and @decay_rate.is_finite()
  claim @amplitude.is_finite() and @phase.is_finite()

pub Tone is Equal

pub data Options {
  // The standard deviation of the noise, in the samples' units. By default it's estimated.
  noise: F64? = none,

  // The most poles to solve for. A real oscillation takes two, and any other tone takes one.
  max_poles: Size = poles.default_limit,
}

pub data Analysis {
  // From the strongest down, by their energy in the samples that were fitted.
  tones: List<Tone>,

  // More than `max_poles` poles stood above the noise, so the weakest were left out.
  has_more: Bool,
}

pub type Problem = bad_interval | bad_noise | bad_sample(Int) | out_of_range | no_convergence

Problem is Shown {
  fn text(self) -> Text {
    match self {
      :bad_interval => "the interval has to be finite and above 0"
      :bad_noise => "the noise level has to be finite and not negative"
      :bad_sample(index) => "the sample at index {index} isn't finite"
      :out_of_range => "a tone's numbers are too large for a float: use other units"
      :no_convergence => "the solver didn't converge"
    }
  }
}

// Finds the tones in real samples that are `interval` apart. Frequencies run from 0, for a plain
// exponential, to half of the sampling rate.
pub fn analyze(samples: [F64], interval: F64, options: Options = Options {}) -> Analysis
    fails Problem {
  analyze_any(samples, interval, options)
}

// Finds the tones in complex samples, such as a receiver's I and Q, that are `interval` apart.
// Frequencies may be negative.
pub fn analyze_complex(samples: [Complex], interval: F64, options: Options = Options {}) -> Analysis
    fails Problem {
  analyze_any(samples, interval, options)
}

fn analyze_any<T: Scalar>(samples: [T], interval: F64, options: Options) -> Analysis fails Problem {
  if not (interval.is_finite() and interval > 0.0) { fail :bad_interval }
  if options.noise is some(noise) and not (noise.is_finite() and noise >= 0.0) { fail :bad_noise }
  if samples.find_where(x => not x.to_complex().is_finite()) is some(i) { fail :bad_sample(i) }

  if samples.all(x => x.to_complex().is_zero()) { return Analysis { tones: [], has_more: false } }

  // The solver squares the samples, so they're scaled to about 1. A power of two loses no digits.
  (_, exponent) = largest_part(samples).frexp()
  scaled = samples.map(x => T.from_complex(x.to_complex().ldexp(-exponent)))
  noise = options.noise.map(deviation => deviation.ldexp(-exponent))

  found = poles.find(scaled, noise, options.max_poles) catch _ { fail :no_convergence }
  shapes = if T.is_real() {
    modes.merge_mirrors(found.poles)
  } else {
    found.poles.map(pole => Mode.of(pole))
  }

  components = modes.fit(shapes, scaled)
  tones = components.map(component => Tone.of(component, interval, exponent))
  Analysis { tones, has_more: found.has_more }
}

fn largest_part<T: Scalar>(samples: [T]) -> F64 {
  var largest = 0.0
  for x in samples {
    largest = max(largest, max(x.to_complex().re.abs(), x.to_complex().im.abs()))
  }

  largest
}

// Puts a component in the user's units. Its samples had been divided by 2^exponent.
fn Tone.of(component: Component, interval: F64, exponent: Int) -> Tone fails Problem {
  frequency = component.mode.turn / tau / interval
  decay_rate = 0.0 - component.mode.growth / interval  // A plain minus would give -0 if steady.
  amplitude = (component.log_amplitude + F64(exponent) * F64(2).ln()).exp()
  phase = component.phase
  if not (frequency.is_finite() and decay_rate.is_finite()) { fail :out_of_range }
  if not (amplitude.is_finite() and phase.is_finite()) { fail :out_of_range }

  Tone { frequency, decay_rate, amplitude, phase, is_growing: decay_rate < 0.0 }
}

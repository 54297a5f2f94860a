// Breaks an evenly sampled signal into a few decaying or growing oscillations, by the matrix pencil
// method, and decides how many the data supports.

pub module

// This file has the public calls and their claims, and these do the work.
part analysis/request, analysis/model, analysis/units

// This covers every module of the package, and the library code that they call.
must not panic

import math { tau }
import ./numeric/complex { Scalar }
import ./numeric/linear
import ./numeric/scale { largest_part, mean, normalize, root_mean_square }
import ./pencil/digits
import ./pencil/given_level
import ./pencil/limit
import ./pencil/modes { Component, Fit, Mode }
import ./pencil/offset { Offset }
import ./pencil/poles
import ./pencil/search { Precision }
import ./pencil/strays
import ./pencil/strike

pub type Complex = complex.Complex

// One component of a signal. With t counted from the analysis's `start`, a real one is
//
//     amplitude * exp(-decay_rate * t) * cos(2 * pi * frequency * t + phase)
//
// and a complex one has exp(i * x) in place of cos(x).
pub type Tone {
  // In cycles per unit of time, so in hertz if the interval is in seconds.
  pub readonly frequency: F64,

  // Per unit of time. It's negative if the tone grows.
  pub readonly decay_rate: F64,
  pub readonly amplitude: F64,

  // In radians, from -pi to pi.
  pub readonly phase: F64,
  pub readonly is_growing: Bool,
}
  claim @is_growing == (@decay_rate < 0.0)
  claim @frequency.is_finite() and @decay_rate.is_finite()
  claim @amplitude.is_finite() and @phase.is_finite()

pub Tone is Equal

// The tone's value at a time that's counted from the analysis's `start`.
pub fn Tone.value_at(self, time: F64) -> F64 { @complex_value_at(time).re }

pub fn Tone.complex_value_at(self, time: F64) -> Complex { @value_after(time, 1.0) }

// The value after this many intervals. Their product is never formed, since it could overflow.
fn Tone.value_after(self, count: F64, interval: F64) -> Complex {
  // The exponential alone could overflow where its product with the amplitude doesn't.
  envelope = (@amplitude.ln() - @decay_rate * interval * count).exp()
  Complex.polar(envelope, tau * (@frequency * interval * count) + @phase)
}

// A steady level that the signal settles on, in the samples' units. It isn't a tone. An estimated
// one is found together with the tones, and uses up one fitted sample.
pub type Baseline = absent | given(F64) | given_complex(Complex) | estimated

fn Baseline.given_level(self) -> Complex? {
  match self {
    :absent | :estimated => none
    :given(level) => Complex { re: level, im: 0.0 }
    :given_complex(level) => level
  }
}

pub data Options {
  // How many of the last samples to keep for the check. By default it's a tenth, rounded up.
  held_back: Size? = none,

  // The standard deviation of the noise, in the samples' units. By default it's estimated, and
  // samples of 3 to 12 significant digits are taken as rounded. Give 0 for exact data.
  noise: F64? = none,

  // The most poles to report. A real oscillation takes two, and any other tone takes one.
  max_poles: Size = poles.default_limit,
  baseline: Baseline = :absent,

  // Skips the samples before the strike. Of those that aren't held back, that's the first one
  // that's farthest from the given baseline, from their mean if it's estimated, or else from 0.
  start_at_strike: Bool = false,
}

pub data Analysis {
  // From the strongest down, by their energy in the samples that were fitted.
  tones: List<Tone>,

  // The level that the tones ride on, if there is one. For real samples its `im` is 0.
  baseline: Complex? = none,

  // More than `max_poles` poles stood above the noise, so the weakest tones were left out.
  has_more: Bool,

  // The root mean square of what `value_at` leaves unexplained in the samples that were fitted.
  fit_error: F64,

  // This is none if no samples were held back.
  check: Check?,

  // The index of the first sample that was fitted. Time is counted from it, and the samples before
  // it count in neither error. It's 0 unless `start_at_strike` is set.
  start: Size = 0,
}

// How well the baseline and the tones predict the samples that were held back.
pub data Check {
  held_back: Size,

  // The root mean square of the prediction's errors. It's near `fit_error` if the tones are right,
  // and infinite if the prediction overflows.
  error: F64,

  // The root mean square of those samples, measured from the baseline, or from 0 if there's none.
  // It's the error that having no tones would give.
  signal: F64,
}

// The sum of the baseline and the tones at a time that's counted from the sample at `start`.
pub fn Analysis.value_at(self, time: F64) -> F64 { @complex_value_at(time).re }

pub fn Analysis.complex_value_at(self, time: F64) -> Complex {
  sum_after(@baseline, @tones, time, 1.0)
}

fn sum_after(baseline: Complex?, tones: [Tone], count: F64, interval: F64) -> Complex {
  sum = math.sum_of(tones, tone => tone.value_after(count, interval))
  if baseline is some(level) { level + sum } else { sum }
}

pub type Problem =
  | bad_interval
  | bad_noise
  | bad_sample(Int)
  | too_many_held_back
  | out_of_range
  | no_convergence
  | bad_baseline

Problem is Shown {
  fn text(self) -> Text {
    match self {
      :bad_interval => "the interval has to be finite and above 0"
      :bad_noise => "the noise level has to be finite and not negative"
      :bad_sample(index) => "the sample at index {index} isn't finite"
      :too_many_held_back => "more samples are to be held back than there are"
      :out_of_range => "a tone's numbers don't fit in a float: use other units"
      :no_convergence => "the solver didn't converge"
      :bad_baseline => "the baseline has to be finite, and real if the samples are"
    }
  }
}

// Finds the tones in real samples that are `interval` apart. Frequencies run from 0, for a plain
// exponential, to half of the sampling rate.
pub fn analyze(samples: [F64], interval: F64, options: Options = Options {}) -> Analysis
    fails Problem {
  spec is_valid = is_valid_request(samples.size, interval, options)
    and samples.all(x => x.is_finite())
    and (if options.baseline is :given_complex(level) { level.im == 0.0 })

  claim terminates
  claim if is_valid { succeeds or fails :out_of_range or fails :no_convergence } else { fails }
  claim if is_valid and samples.all(x => x == 0.0) { succeeds and result.tones.is_empty() }

  // An oscillation is listed once: not again at the opposite frequency, and not again at its own.
  claim if succeeds {
    has_no_repeats(result.tones) and every tone in result.tones { tone.frequency >= 0.0 }
  }

  // Each pole brings two unknowns: itself and its weight. An estimated baseline is one more.
  claim if succeeds {
    2 * real_pole_count(result.tones, interval) + estimated_count(result.baseline, options)
      <= fitted_end(samples.size, options) - result.start
  }

  claim if succeeds { has_chosen_baseline(result, samples.size, options) }
  claim if succeeds and result.baseline is some(level) { level.re.is_finite() and level.im == 0.0 }

  // Equal samples are their own baseline.
  claim if is_valid
      and estimates_baseline(samples.size, options)
      and samples.all(x => x == samples[0]) {
    succeeds
      and result.tones.is_empty()
      and result.baseline is some(level)
      and level.re == samples[0]
  }

  claim if succeeds { real_pole_count(result.tones, interval) <= options.max_poles }
  claim if succeeds { checks_the_rest(result, samples.size, options) }
  claim if succeeds { has_valid_start(result, samples.size, options) }
  claim if succeeds {
    result.has_more or not is_worse_than_no_tones(result, samples, interval, options)
  }

  analyze_any(samples, interval, options)
}

// Finds the tones in complex samples, such as a receiver's I and Q, that are `interval` apart.
// Frequencies may be negative.
pub fn analyze_complex(samples: [Complex], interval: F64, options: Options = Options {}) -> Analysis
    fails Problem {
  spec is_valid = is_valid_request(samples.size, interval, options)
    and samples.all(z => z.re.is_finite() and z.im.is_finite())

  claim terminates
  claim if is_valid { succeeds or fails :out_of_range or fails :no_convergence } else { fails }
  claim if is_valid and samples.all(z => z.re == 0.0 and z.im == 0.0) {
    succeeds and result.tones.is_empty()
  }

  claim if succeeds { has_no_repeats(result.tones) }

  // A tone has four unknowns and an estimated baseline has two, and a complex sample gives two
  // numbers.
  claim if succeeds {
    4 * result.tones.size + 2 * estimated_count(result.baseline, options)
      <= 2 * (fitted_end(samples.size, options) - result.start)
  }

  claim if succeeds { has_chosen_baseline(result, samples.size, options) }
  claim if succeeds and result.baseline is some(level) {
    level.re.is_finite() and level.im.is_finite()
  }

  // Equal samples are their own baseline.
  claim if is_valid
      and estimates_baseline(samples.size, options)
      and samples.all(z => z == samples[0]) {
    succeeds and result.tones.is_empty() and result.baseline == samples[0]
  }

  claim if succeeds { result.tones.size <= options.max_poles }
  claim if succeeds { checks_the_rest(result, samples.size, options) }
  claim if succeeds { has_valid_start(result, samples.size, options) }
  claim if succeeds {
    result.has_more or not is_worse_than_no_tones(result, samples, interval, options)
  }

  analyze_any(samples, interval, options)
}

// The held-back samples have no say. Two records that differ only in those get the same start,
// baseline and tones.
pub proof fn held_back_samples_have_no_say(a: [F64], b: [F64], interval: F64, options: Options) {
  require differ_only_when_held_back(a, b, options)

  claim if analyze(a, interval, options) returns first
      and analyze(b, interval, options) returns second {
    have_same_model(first, second)
  }
}

pub proof fn held_back_complex_samples_have_no_say(
  a: [Complex],
  b: [Complex],
  interval: F64,
  options: Options,
) {
  require differ_only_when_held_back(a, b, options)

  claim if analyze_complex(a, interval, options) returns first
      and analyze_complex(b, interval, options) returns second {
    have_same_model(first, second)
  }
}

// Starting at the strike gives what cutting the record there would, down to the errors.
pub proof fn starting_is_cutting(samples: [F64], interval: F64, options: Options) {
  claim if analyze(samples, interval, options) returns whole {
    analyze(samples[whole.start..], interval, by_hand(whole, options)) returns cut
      and identical(cut, Analysis { ..whole, start: 0 })
  }
}

pub proof fn starting_is_cutting_complex_samples(
  samples: [Complex],
  interval: F64,
  options: Options,
) {
  claim if analyze_complex(samples, interval, options) returns whole {
    analyze_complex(samples[whole.start..], interval, by_hand(whole, options)) returns cut
      and identical(cut, Analysis { ..whole, start: 0 })
  }
}

// The claims above are written in these terms.

spec fn is_valid_request(sample_count: Int, interval: F64, options: Options) -> Bool {
  interval.is_finite()
    and interval > 0.0
    and (if options.noise is some(noise) { noise.is_finite() and noise >= 0.0 })
    and (if options.baseline is :given(level) { level.is_finite() })
    and (if options.baseline is :given_complex(z) { z.re.is_finite() and z.im.is_finite() })
    and fitted_end(sample_count, options) >= 0
}

// The index at which the fitted samples end, and the held-back ones begin.
spec fn fitted_end(sample_count: Int, options: Options) -> Int {
  if options.held_back is some(count) { sample_count - count } else { 9 * sample_count / 10 }
}

spec fn estimates_baseline(sample_count: Int, options: Options) -> Bool {
  options.baseline is :estimated and fitted_end(sample_count, options) > 0
}

spec fn has_chosen_baseline(analysis: Analysis, sample_count: Int, options: Options) -> Bool {
  match options.baseline {
    :absent => analysis.baseline is none
    :given(re) => analysis.baseline is some(found) and identical(found, Complex { re, im: 0.0 })
    :given_complex(level) => analysis.baseline is some(found) and identical(found, level)
    :estimated => (analysis.baseline is none) == (fitted_end(sample_count, options) == 0)
  }
}

// How many baselines were estimated.
spec fn estimated_count(baseline: Complex?, options: Options) -> Int {
  Int(options.baseline is :estimated and baseline is not none)
}

// Whether there's a check on just the samples after the fitted ones, if there are any.
spec fn checks_the_rest(analysis: Analysis, sample_count: Int, options: Options) -> Bool {
  rest = sample_count - fitted_end(sample_count, options)
  if analysis.check is some(check) { check.held_back == rest and rest > 0 } else { rest == 0 }
}

// Samples are skipped only on request, and never so many that none is left to fit.
spec fn has_valid_start(analysis: Analysis, sample_count: Int, options: Options) -> Bool {
  analysis.start == 0
    or (options.start_at_strike and analysis.start < fitted_end(sample_count, options))
}

spec fn is_worse_than_no_tones<T: Scalar>(
  analysis: Analysis,
  samples: [T],
  interval: F64,
  options: Options,
) -> Bool {
  end = fitted_end(samples.size, options)
  if not (analysis.start <= end <= samples.size) { return true }
  fitted = samples[analysis.start..end]
  if Model.empty(fitted, options.baseline) returns empty {
    analysis.fit_error > empty.error(fitted, interval)
  }
}

// The options for a record that was cut by hand, which hold back as many samples as the analysis
// did.
spec fn by_hand(analysis: Analysis, options: Options) -> Options {
  Options { ..options, start_at_strike: false, held_back: analysis.check?.held_back else 0 }
}

spec fn differ_only_when_held_back<T: Exact>(a: [T], b: [T], options: Options) -> Bool {
  fitted = fitted_end(a.size, options)
  a.size == b.size and fitted >= 0 and identical(a[..fitted], b[..fitted])
}

spec fn have_same_model(a: Analysis, b: Analysis) -> Bool {
  a.start == b.start
    and identical(a.baseline, b.baseline)
    and identical(a.tones, b.tones)
    and a.has_more == b.has_more
}

spec fn has_no_repeats(tones: [Tone]) -> Bool {
  every k in 0..tones.size {
    every j in 0..k {
      tones[j].frequency != tones[k].frequency or tones[j].decay_rate != tones[k].decay_rate
    }
  }
}

// An oscillation takes two poles, and a plain or alternating exponential takes one.
spec fn real_pole_count(tones: [Tone], interval: F64) -> Int {
  tones.size + tones.count(tone => oscillates(tone, interval))
}

spec fn oscillates(tone: Tone, interval: F64) -> Bool {
  tone.frequency != 0.0 and tone.frequency != 0.5 / interval
}

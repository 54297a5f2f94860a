// Breaks an evenly sampled signal into a few decaying or growing oscillations, by the matrix pencil
// method, and decides how many the data supports.

pub module

// This covers every module of the package, and the library code that they call.
must not panic

import math { tau }
import ./numeric/complex { Scalar }
import ./numeric/linear
import ./numeric/scale { largest_part, mean, normalize, root_mean_square }
import ./pencil/digits
import ./pencil/given_level
import ./pencil/limit
import ./pencil/modes { Component, Fit, Mode }
import ./pencil/offset { Offset }
import ./pencil/poles { Found }
import ./pencil/rounding
import ./pencil/steps { Steps }
import ./pencil/strays
import ./pencil/strike
import ./pencil/tilting

pub type Complex = complex.Complex

// One component of a signal. With t counted from the analysis's `start`, a real one is
//
//     amplitude * exp(-decay_rate * t) * cos(2 * pi * frequency * t + phase)
//
// and a complex one has exp(i * x) in place of cos(x).
pub type Tone {
  // In cycles per unit of time, so in hertz if the interval is in seconds.
  pub readonly frequency: F64,

  // Per unit of time. It's negative if the tone grows.
  pub readonly decay_rate: F64,
  pub readonly amplitude: F64,

  // In radians, from -pi to pi.
  pub readonly phase: F64,
  pub readonly is_growing: Bool,
}
  claim @is_growing == (@decay_rate < 0.0)
  claim @frequency.is_finite() and @decay_rate.is_finite()
  claim @amplitude.is_finite() and @phase.is_finite()

pub Tone is Equal

// The tone's value at a time that's counted from the analysis's `start`.
pub fn Tone.value_at(self, time: F64) -> F64 { @complex_value_at(time).re }

pub fn Tone.complex_value_at(self, time: F64) -> Complex { @value_after(time, 1.0) }

// The value after this many intervals. Their product is never formed, since it could overflow.
fn Tone.value_after(self, count: F64, interval: F64) -> Complex {
  // The exponential alone could overflow where its product with the amplitude doesn't.
  envelope = (@amplitude.ln() - @decay_rate * interval * count).exp()
  Complex.polar(envelope, tau * (@frequency * interval * count) + @phase)
}

// A steady level that the signal settles on, in the samples' units. It isn't a tone. An estimated
// one is found together with the tones, and uses up one fitted sample.
pub type Baseline = absent | given(F64) | given_complex(Complex) | estimated

fn Baseline.given_level(self) -> Complex? {
  match self {
    :absent | :estimated => none
    :given(level) => Complex { re: level, im: 0.0 }
    :given_complex(level) => level
  }
}

// The baseline in samples that have been divided by 2^exponent.
fn Baseline.offset(self, exponent: Int) -> Offset {
  require -1100 <= exponent <= 1100

  if self is :estimated { return :unknown(0.0) }
  if @given_level() is some(level) { :known(level.ldexp(-exponent)) } else { :absent }
}

pub data Options {
  // How many of the last samples to keep for the check. By default it's a tenth, rounded up.
  held_back: Size? = none,

  // The standard deviation of the noise, in the samples' units. By default it's estimated, and
  // samples of 3 to 12 significant digits are taken as rounded. Give 0 for exact data.
  noise: F64? = none,

  // The most poles to report. A real oscillation takes two, and any other tone takes one.
  max_poles: Size = poles.default_limit,
  baseline: Baseline = :absent,

  // Skips the samples before the strike. Of those that aren't held back, that's the first one
  // that's farthest from the given baseline, from their mean if it's estimated, or else from 0.
  start_at_strike: Bool = false,
}

pub data Analysis {
  // From the strongest down, by their energy in the samples that were fitted.
  tones: List<Tone>,

  // The level that the tones ride on, if there is one. For real samples its `im` is 0.
  baseline: Complex? = none,

  // More than `max_poles` poles stood above the noise, so the weakest tones were left out.
  has_more: Bool,

  // The root mean square of what `value_at` leaves unexplained in the samples that were fitted.
  fit_error: F64,

  // This is none if no samples were held back.
  check: Check?,

  // The index of the first sample that was fitted. Time is counted from it, and the samples before
  // it count in neither error. It's 0 unless `start_at_strike` is set.
  start: Size = 0,
}

// How well the baseline and the tones predict the samples that were held back.
pub data Check {
  held_back: Size,

  // The root mean square of the prediction's errors. It's near `fit_error` if the tones are right,
  // and infinite if the prediction overflows.
  error: F64,

  // The root mean square of those samples, measured from the baseline, or from 0 if there's none.
  // It's the error that having no tones would give.
  signal: F64,
}

// The sum of the baseline and the tones at a time that's counted from the sample at `start`.
pub fn Analysis.value_at(self, time: F64) -> F64 { @complex_value_at(time).re }

pub fn Analysis.complex_value_at(self, time: F64) -> Complex {
  sum_after(@baseline, @tones, time, 1.0)
}

fn sum_after(baseline: Complex?, tones: [Tone], count: F64, interval: F64) -> Complex {
  sum = math.sum_of(tones, tone => tone.value_after(count, interval))
  if baseline is some(level) { level + sum } else { sum }
}

pub type Problem =
  | bad_interval
  | bad_noise
  | bad_sample(Int)
  | too_many_held_back
  | out_of_range
  | no_convergence
  | bad_baseline

Problem is Shown {
  fn text(self) -> Text {
    match self {
      :bad_interval => "the interval has to be finite and above 0"
      :bad_noise => "the noise level has to be finite and not negative"
      :bad_sample(index) => "the sample at index {index} isn't finite"
      :too_many_held_back => "more samples are to be held back than there are"
      :out_of_range => "a tone's numbers don't fit in a float: use other units"
      :no_convergence => "the solver didn't converge"
      :bad_baseline => "the baseline has to be finite, and real if the samples are"
    }
  }
}

// Finds the tones in real samples that are `interval` apart. Frequencies run from 0, for a plain
// exponential, to half of the sampling rate.
pub fn analyze(samples: [F64], interval: F64, options: Options = Options {}) -> Analysis
    fails Problem {
  spec is_valid = is_valid_request(samples.size, interval, options)
    and samples.all(x => x.is_finite())
    and (if options.baseline is :given_complex(level) { level.im == 0.0 })

  claim terminates
  claim if is_valid { succeeds or fails :out_of_range or fails :no_convergence } else { fails }
  claim if is_valid and samples.all(x => x == 0.0) { succeeds and result.tones.is_empty() }

  // An oscillation is listed once: not again at the opposite frequency, and not again at its own.
  claim if succeeds {
    has_no_repeats(result.tones) and every tone in result.tones { tone.frequency >= 0.0 }
  }

  // Each pole brings two unknowns: itself and its weight. An estimated baseline is one more.
  claim if succeeds {
    2 * real_pole_count(result.tones, interval) + estimated_count(result.baseline, options)
      <= fitted_end(samples.size, options) - result.start
  }

  claim if succeeds { has_chosen_baseline(result, samples.size, options) }
  claim if succeeds and result.baseline is some(level) { level.re.is_finite() and level.im == 0.0 }

  // Equal samples are their own baseline.
  claim if is_valid
      and estimates_baseline(samples.size, options)
      and samples.all(x => x == samples[0]) {
    succeeds
      and result.tones.is_empty()
      and result.baseline is some(level)
      and level.re == samples[0]
  }

  claim if succeeds { real_pole_count(result.tones, interval) <= options.max_poles }
  claim if succeeds { checks_the_rest(result, samples.size, options) }
  claim if succeeds { has_valid_start(result, samples.size, options) }
  claim if succeeds {
    result.has_more or not is_worse_than_no_tones(result, samples, interval, options)
  }

  analyze_any(samples, interval, options)
}

// Finds the tones in complex samples, such as a receiver's I and Q, that are `interval` apart.
// Frequencies may be negative.
pub fn analyze_complex(samples: [Complex], interval: F64, options: Options = Options {}) -> Analysis
    fails Problem {
  spec is_valid = is_valid_request(samples.size, interval, options)
    and samples.all(z => z.re.is_finite() and z.im.is_finite())

  claim terminates
  claim if is_valid { succeeds or fails :out_of_range or fails :no_convergence } else { fails }
  claim if is_valid and samples.all(z => z.re == 0.0 and z.im == 0.0) {
    succeeds and result.tones.is_empty()
  }

  claim if succeeds { has_no_repeats(result.tones) }

  // A tone has four unknowns and an estimated baseline has two, and a complex sample gives two
  // numbers.
  claim if succeeds {
    4 * result.tones.size + 2 * estimated_count(result.baseline, options)
      <= 2 * (fitted_end(samples.size, options) - result.start)
  }

  claim if succeeds { has_chosen_baseline(result, samples.size, options) }
  claim if succeeds and result.baseline is some(level) {
    level.re.is_finite() and level.im.is_finite()
  }

  // Equal samples are their own baseline.
  claim if is_valid
      and estimates_baseline(samples.size, options)
      and samples.all(z => z == samples[0]) {
    succeeds and result.tones.is_empty() and result.baseline == samples[0]
  }

  claim if succeeds { result.tones.size <= options.max_poles }
  claim if succeeds { checks_the_rest(result, samples.size, options) }
  claim if succeeds { has_valid_start(result, samples.size, options) }
  claim if succeeds {
    result.has_more or not is_worse_than_no_tones(result, samples, interval, options)
  }

  analyze_any(samples, interval, options)
}

// The held-back samples have no say. Two records that differ only in those get the same start,
// baseline and tones.
pub proof fn held_back_samples_have_no_say(a: [F64], b: [F64], interval: F64, options: Options) {
  require differ_only_when_held_back(a, b, options)

  claim if analyze(a, interval, options) returns first
      and analyze(b, interval, options) returns second {
    have_same_model(first, second)
  }
}

pub proof fn held_back_complex_samples_have_no_say(
  a: [Complex],
  b: [Complex],
  interval: F64,
  options: Options,
) {
  require differ_only_when_held_back(a, b, options)

  claim if analyze_complex(a, interval, options) returns first
      and analyze_complex(b, interval, options) returns second {
    have_same_model(first, second)
  }
}

// Starting at the strike gives what cutting the record there would, down to the errors.
pub proof fn starting_is_cutting(samples: [F64], interval: F64, options: Options) {
  claim if analyze(samples, interval, options) returns whole {
    analyze(samples[whole.start..], interval, by_hand(whole, options)) returns cut
      and identical(cut, Analysis { ..whole, start: 0 })
  }
}

pub proof fn starting_is_cutting_complex_samples(
  samples: [Complex],
  interval: F64,
  options: Options,
) {
  claim if analyze_complex(samples, interval, options) returns whole {
    analyze_complex(samples[whole.start..], interval, by_hand(whole, options)) returns cut
      and identical(cut, Analysis { ..whole, start: 0 })
  }
}

fn analyze_any<T: Scalar>(samples: [T], interval: F64, options: Options) -> Analysis fails Problem {
  // The held-back samples have no say in the start, the baseline or the tones.
  claim if succeeds {
    result.start == find_start(samples[..fitted_end(samples.size, options)], options)
  }

  claim if succeeds {
    identical(
      Model { baseline: result.baseline, tones: result.tones, has_more: result.has_more },
      find_model(samples[result.start..fitted_end(samples.size, options)], interval, options),
    )
  }

  if not (interval.is_finite() and interval > 0.0) { fail :bad_interval }
  if options.noise is some(noise) and not (noise.is_finite() and noise >= 0.0) { fail :bad_noise }
  if options.baseline.given_level() is some(level) and not is_valid_level<T>(level) {
    fail :bad_baseline
  }

  if samples.find_where(x => not x.to_complex().is_finite()) is some(i) { fail :bad_sample(i) }

  held_back = options.held_back else samples.size.ceil_div(10)
  if held_back > samples.size { fail :too_many_held_back }

  // A held-back sample that could move the start would have a say in the tones.
  start = find_start(samples[..samples.size - held_back], options)
  Analysis { ..fit_and_check(samples[start..], held_back, interval, options), start }
}

fn find_start<T: Scalar>(samples: [T], options: Options) -> Size {
  if not options.start_at_strike { return 0 }

  // A distance or a sum could overflow at the samples' own scale.
  (scaled, exponent) = normalize_with(samples, options.baseline)
  strike.find(scaled, options.baseline.offset(exponent))
}

fn fit_and_check<T: Scalar>(
  samples: [T],
  held_back: Size,
  interval: F64,
  options: Options,
) -> Analysis fails Problem {
  require held_back <= samples.size

  fitted = samples.size - held_back
  model = find_model(samples[..fitted], interval, options)
  Model { baseline, tones, has_more } = model
  check = Check {
    held_back,
    error: model.error(samples, interval, from: fitted),
    signal: root_mean_square(
      samples[fitted..].map(x => x - T.from_complex(baseline else Complex(0.0)))
    ),
  }

  fit_error = model.error(samples[..fitted], interval)
  Analysis { tones, baseline, has_more, fit_error, check: if held_back > 0 { check } else { none } }
}

fn is_valid_level<T: Scalar>(level: Complex) -> Bool {
  level.is_finite() and (level.im == 0.0 or not T.is_real())
}

// What the fitted samples decide.
data Model { baseline: Complex?, tones: List<Tone> = [], has_more: Bool = false }

// With no tones, an estimated baseline is the samples' mean.
fn Model.empty<T: Scalar>(samples: [T], baseline: Baseline) -> Model fails Problem {
  if baseline is not :estimated or samples.is_empty() {
    return Model { baseline: baseline.given_level() }
  }

  if shared_value(samples) is some(value) { return Model { baseline: value } }
  (scaled, exponent) = normalize(samples)
  Model { baseline: baseline_of<T>(mean(scaled), exponent) }
}

// The root mean square of what's left unexplained in the samples from this one on.
fn Model.error<T: Scalar>(self, samples: [T], interval: F64, from: Size = 0) -> F64 {
  require from <= samples.size

  root_mean_square(List.filled_by(samples.size - from, k => {
    samples[from + k] - T.from_complex(sum_after(@baseline, @tones, F64(from + k), interval))
  }))
}

fn find_model<T: Scalar>(samples: [T], interval: F64, options: Options) -> Model fails Problem {
  spec is_finite = samples.all(x => x.to_complex().is_finite())

  claim succeeds or fails :out_of_range or fails :no_convergence
  claim if succeeds and T.is_real() and interval > 0.0 {
    real_pole_count(result.tones, interval)
      <= min((samples.size - estimated_count(result.baseline, options)) / 2, options.max_poles)
  }

  claim if succeeds {
    2 * result.tones.size + estimated_count(result.baseline, options) <= samples.size
      and result.tones.size <= options.max_poles
      and has_no_repeats(result.tones)
  }

  claim if succeeds and is_finite and samples.size > 0 {
    is_baseline_for<T>(result.baseline, options)
  }

  claim if succeeds and T.is_real() and interval > 0.0 {
    result.tones.all(tone => tone.frequency >= 0.0)
  }

  claim if succeeds
      and not result.has_more
      and Model.empty(samples, options.baseline) returns plain {
    not (result.error(samples, interval) > plain.error(samples, interval))
  }

  empty = Model.empty(samples, options.baseline)
  if options.baseline is :estimated and shared_value(samples) is not none { return empty }
  if samples.all(x => x.to_complex().is_zero()) { return empty }

  // The solver squares the samples, which could overflow or underflow at their own scale.
  (scaled, exponent) = normalize_with(samples, options.baseline)
  offset = options.baseline.offset(exponent)
  found = find_poles(samples, scaled, exponent, offset, options) catch _ { fail :no_convergence }
  fit = modes.fit(modes.of_poles<T>(found.poles, samples.size), scaled, found.tilt, offset)
  most_error = empty.error(samples, interval)
  if Model.of(fit, samples, interval, options, most_error) is some(model) { return model }

  // Matching a jump or a spike can take amplitudes that cancel by more than a float can hold. The
  // other tones may still be right, unless they're all too faint to tell from that error.
  rest = offset.removed_from(scaled)
  sound = limit.uncanceled(fit.components, rest)
  if sound.all(one => one.strength < linear.length(rest) / 10.0) { return empty }
  Model.of(Fit { ..fit, components: sound }, samples, interval, options, most_error) else empty
}

// Puts a fit of the normalized samples in the user's units, and keeps it to `max_poles`. It's none
// if the whole fit's error is over `most_error`.
fn Model.of<T: Scalar>(
  fit: Fit,
  samples: [T],
  interval: F64,
  options: Options,
  most_error: F64,
) -> Model? fails Problem {
  spec is_real = interval > 0.0 and fit.components.all(one => one.mode.is_real())

  claim succeeds or fails :out_of_range
  claim if succeeds and result is some(found) and not found.has_more {
    not (found.error(samples, interval) > most_error)
  }

  claim if succeeds and result is some(found) {
    found.tones.size <= min(fit.components.size, options.max_poles)
      and has_no_repeats(found.tones)
      and is_baseline_for<T>(found.baseline, options)
  }

  claim if succeeds and result is some(found) and is_real {
    found.tones.all(tone => tone.frequency >= 0.0)
      and real_pole_count(found.tones, interval) <= min(
        fit.components.size + fit.components.count(one => one.mode.is_pair),
        options.max_poles,
      )
  }

  (scaled, exponent) = normalize_with(samples, options.baseline)
  given = options.baseline.given_level()

  // The rounding of a given baseline looks like an error in it. A tone that's fitted to that can
  // overshoot it by up to a half.
  var components = copy fit.components
  if given is some(level) and options.noise is none {
    height = 1.5 * given_level.resting_error(samples, level).ldexp(-exponent)
    components.retain(one => not one.is_drift_under(height, samples.size))
  }

  prove components.count(one => one.mode.is_pair) <= fit.components.count(one => one.mode.is_pair)

  // The level is fixed by now, so the tones that the limit drops can't pull it.
  kept = limit.cut(components, Offset.known(fit.level).removed_from(scaled), options.max_poles)
  model = Model {
    baseline: if options.baseline is :estimated {
      baseline_of<T>(fit.level, exponent)
    } else {
      given
    },
    tones: tones_of(kept, interval, exponent),
    has_more: kept.size < components.size,
  }

  // The dropped tones count in the error, or the limit could choose another fit and its baseline.
  // But one that's too large for a float mustn't fail the call.
  var whole = copy model
  if model.has_more {
    whole.tones = tones_of(components, interval, exponent) catch _ { return model }
  }

  if whole.error(samples, interval) > most_error { none } else { model }
}

// Divides the samples by a power of two that suits a given baseline too, and returns its exponent.
fn normalize_with<T: Scalar>(samples: [T], baseline: Baseline) -> (List<T>, Int) {
  normalize(samples, at_least: largest_part([baseline.given_level() else Complex(0.0)]))
}

// It's none if the samples differ, or if there are none.
fn shared_value<T: Scalar>(samples: [T]) -> Complex? {
  first = (try samples.first()).to_complex()
  if samples[1..].all(x => x.to_complex() == first) { first } else { none }
}

// Puts a level in the user's units. Its samples had been divided by 2^exponent.
fn baseline_of<T: Scalar>(level: Complex, exponent: Int) -> Complex fails Problem {
  baseline = T.from_complex(level.ldexp(exponent)).to_complex()
  if not baseline.is_finite() { fail :out_of_range }
  baseline
}

// The scaled samples were divided by 2^exponent, so only the others still have their digits.
fn find_poles<T: Scalar>(
  samples: [T],
  scaled: [T],
  exponent: Int,
  offset: Offset,
  options: Options,
) -> Found {
  require samples.size > offset.unknown_count(),
    scaled.size == samples.size,
    -1100 <= exponent <= 1100

  claim if succeeds {
    2 * result.poles.size + offset.unknown_count() <= scaled.size
  }

  if options.noise is some(given) {
    deviation = given.ldexp(-exponent)
    steps = Steps.allowed_by(scaled, deviation)
    return poles.find(scaled, :known(deviation), options.max_poles, offset, steps)
  }

  // Every sign of rounding is read from these, so that a stray count can mislead none of them.
  readings = strays.removed_from(scaled)
  if digits.steps(strays.removed_from(samples)) is some(steps) {
    tilting.find(readings, steps.map(step => step.ldexp(-exponent)), options.max_poles, offset)
  } else {
    steps = Steps.shown_by(readings)
    poles.find(
      readings,
      :unknown(rounding.clues(readings, steps, offset)),
      options.max_poles,
      offset,
      steps,
    )
  }
}

fn tones_of(components: [Component], interval: F64, exponent: Int) -> List<Tone> fails Problem {
  spec is_real = interval > 0.0 and components.all(one => one.mode.is_real())

  claim succeeds or fails :out_of_range
  claim if succeeds { result.size == components.size and has_no_repeats(result) }
  claim if succeeds and is_real {
    result.all(tone => tone.frequency >= 0.0)
      and result.count(tone => oscillates(tone, interval))
        <= components.count(one => one.mode.is_pair)
  }

  var tones = List<Tone>()
  for k, component in components {
    invariant if is_real {
      tones.all(tone => tone.frequency >= 0.0)
        and tones.count(tone => oscillates(tone, interval))
          <= components[..k].count(one => one.mode.is_pair)
    }

    tone = Tone.of(component, interval, exponent)

    // Repeated modes were split, so this takes an interval so long that the rates underflow.
    if tones.any(other => other.has_rates_of(tone)) { fail :out_of_range }
    tones.push(tone)
  }

  tones
}

fn Tone.has_rates_of(self, other: Tone) -> Bool {
  @frequency == other.frequency and @decay_rate == other.decay_rate
}

// Puts a component in the user's units. Its samples had been divided by 2^exponent.
fn Tone.of(component: Component, interval: F64, exponent: Int) -> Tone fails Problem {
  claim if succeeds and interval > 0.0 and component.mode.is_real() {
    result.frequency >= 0.0 and (component.mode.is_pair or not oscillates(result, interval))
  }

  frequency = component.mode.turn / tau / interval
  decay_rate = 0.0 - component.mode.growth / interval  // A plain minus would give -0 if steady.
  amplitude = (component.log_amplitude + F64(exponent) * F64(2).ln()).exp()
  phase = component.phase
  if not (frequency.is_finite() and decay_rate.is_finite()) { fail :out_of_range }
  if not (amplitude.is_finite() and phase.is_finite()) { fail :out_of_range }

  Tone { frequency, decay_rate, amplitude, phase, is_growing: decay_rate < 0.0 }
}

// The claims above are written in these terms.

spec fn is_valid_request(sample_count: Int, interval: F64, options: Options) -> Bool {
  interval.is_finite()
    and interval > 0.0
    and (if options.noise is some(noise) { noise.is_finite() and noise >= 0.0 })
    and (if options.baseline is :given(level) { level.is_finite() })
    and (if options.baseline is :given_complex(z) { z.re.is_finite() and z.im.is_finite() })
    and fitted_end(sample_count, options) >= 0
}

// The index at which the fitted samples end, and the held-back ones begin.
spec fn fitted_end(sample_count: Int, options: Options) -> Int {
  if options.held_back is some(count) { sample_count - count } else { 9 * sample_count / 10 }
}

spec fn estimates_baseline(sample_count: Int, options: Options) -> Bool {
  options.baseline is :estimated and fitted_end(sample_count, options) > 0
}

spec fn has_chosen_baseline(analysis: Analysis, sample_count: Int, options: Options) -> Bool {
  match options.baseline {
    :absent => analysis.baseline is none
    :given(re) => analysis.baseline is some(found) and identical(found, Complex { re, im: 0.0 })
    :given_complex(level) => analysis.baseline is some(found) and identical(found, level)
    :estimated => (analysis.baseline is none) == (fitted_end(sample_count, options) == 0)
  }
}

spec fn is_baseline_for<T: Scalar>(baseline: Complex?, options: Options) -> Bool {
  if options.baseline is not :estimated {
    return identical(baseline, options.baseline.given_level())
  }

  baseline is some(level) and is_valid_level<T>(level)
}

// How many baselines were estimated.
spec fn estimated_count(baseline: Complex?, options: Options) -> Int {
  Int(options.baseline is :estimated and baseline is not none)
}

// Whether there's a check on just the samples after the fitted ones, if there are any.
spec fn checks_the_rest(analysis: Analysis, sample_count: Int, options: Options) -> Bool {
  rest = sample_count - fitted_end(sample_count, options)
  if analysis.check is some(check) { check.held_back == rest and rest > 0 } else { rest == 0 }
}

// Samples are skipped only on request, and never so many that none is left to fit.
spec fn has_valid_start(analysis: Analysis, sample_count: Int, options: Options) -> Bool {
  analysis.start == 0
    or (options.start_at_strike and analysis.start < fitted_end(sample_count, options))
}

spec fn is_worse_than_no_tones<T: Scalar>(
  analysis: Analysis,
  samples: [T],
  interval: F64,
  options: Options,
) -> Bool {
  end = fitted_end(samples.size, options)
  if not (analysis.start <= end <= samples.size) { return true }
  fitted = samples[analysis.start..end]
  if Model.empty(fitted, options.baseline) returns empty {
    analysis.fit_error > empty.error(fitted, interval)
  }
}

// The options for a record that was cut by hand, which hold back as many samples as the analysis
// did.
spec fn by_hand(analysis: Analysis, options: Options) -> Options {
  Options { ..options, start_at_strike: false, held_back: analysis.check?.held_back else 0 }
}

spec fn differ_only_when_held_back<T: Exact>(a: [T], b: [T], options: Options) -> Bool {
  fitted = fitted_end(a.size, options)
  a.size == b.size and fitted >= 0 and identical(a[..fitted], b[..fitted])
}

spec fn have_same_model(a: Analysis, b: Analysis) -> Bool {
  a.start == b.start
    and identical(a.baseline, b.baseline)
    and identical(a.tones, b.tones)
    and a.has_more == b.has_more
}

spec fn has_no_repeats(tones: [Tone]) -> Bool {
  every k in 0..tones.size {
    every j in 0..k {
      tones[j].frequency != tones[k].frequency or tones[j].decay_rate != tones[k].decay_rate
    }
  }
}

// An oscillation takes two poles, and a plain or alternating exponential takes one.
spec fn real_pole_count(tones: [Tone], interval: F64) -> Int {
  tones.size + tones.count(tone => oscillates(tone, interval))
}

spec fn oscillates(tone: Tone, interval: F64) -> Bool {
  tone.frequency != 0.0 and tone.frequency != 0.5 / interval
}

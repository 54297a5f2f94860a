// Finds the baseline and the tones that the fitted samples support.

part of tones

// Tones that cancel leave an error behind, and a tone that's this many times weaker than the signal
// can't be told from it.
const faint_ratio = 10.0

// What the fitted samples decide.
data Model { baseline: Complex?, tones: List<Tone> = [], has_more: Bool = false }

// With no tones, an estimated baseline is the samples' mean.
fn Model.empty<T: Scalar>(samples: [T], baseline: Baseline) -> Model fails Problem {
  if baseline is not :estimated or samples.is_empty() {
    return Model { baseline: baseline.given_level() }
  }

  if shared_value(samples) is some(value) { return Model { baseline: value } }
  (scaled, exponent) = normalize(samples)
  Model { baseline: baseline_of<T>(mean(scaled), exponent) }
}

// The root mean square of what's left unexplained in the samples from this one on.
fn Model.error<T: Scalar>(self, samples: [T], interval: F64, from: Size = 0) -> F64 {
  require from <= samples.size

  root_mean_square(List.filled_by(samples.size - from, k => {
    samples[from + k] - T.from_complex(sum_after(@baseline, @tones, F64(from + k), interval))
  }))
}

fn find_model<T: Scalar>(samples: [T], interval: F64, options: Options) -> Model fails Problem {
  spec is_finite = samples.all(x => x.to_complex().is_finite())

  claim succeeds or fails :out_of_range or fails :no_convergence
  claim if succeeds and T.is_real() and interval > 0.0 {
    real_pole_count(result.tones, interval)
      <= min((samples.size - estimated_count(result.baseline, options)) / 2, options.max_poles)
  }

  claim if succeeds {
    2 * result.tones.size + estimated_count(result.baseline, options) <= samples.size
      and result.tones.size <= options.max_poles
      and has_no_repeats(result.tones)
  }

  claim if succeeds and is_finite and samples.size > 0 {
    is_baseline_for<T>(result.baseline, options)
  }

  claim if succeeds and T.is_real() and interval > 0.0 {
    result.tones.all(tone => tone.frequency >= 0.0)
  }

  claim if succeeds
      and not result.has_more
      and Model.empty(samples, options.baseline) returns plain {
    not (result.error(samples, interval) > plain.error(samples, interval))
  }

  empty = Model.empty(samples, options.baseline)
  if options.baseline is :estimated and shared_value(samples) is not none { return empty }
  if samples.all(x => x.to_complex().is_zero()) { return empty }

  scaled = Scaled.of(samples, options.baseline)
  fit = find_fit(scaled, precision_of(samples, options.noise, scaled.exponent), options.max_poles)
  drift = drift_height(samples, options, scaled.exponent)
  most_error = empty.error(samples, interval)

  whole = fit.without_drift_under(drift, samples.size)
  model = Model.of(whole, scaled, interval, options)
  if not model.fits_worse(whole, samples, scaled.exponent, interval, most_error) { return model }

  // Matching a jump or a spike can take amplitudes that cancel by more than a float can hold. The
  // other tones may still be right.
  uncanceled = without_canceling(fit, scaled) else return empty
  sound = uncanceled.without_drift_under(drift, samples.size)
  second = Model.of(sound, scaled, interval, options)
  if second.fits_worse(sound, samples, scaled.exponent, interval, most_error) {
    empty
  } else {
    second
  }
}

// Finds the poles, and fits their sizes and phases to all of the samples, including any strays.
fn find_fit<T: Scalar>(scaled: Scaled<T>, precision: Precision, max_poles: Size) -> Fit
    fails Problem {
  spec unknowns = scaled.offset.unknown_count()

  require scaled.samples.size > scaled.offset.unknown_count()
  proved require precision.suits(scaled.samples.size)

  claim succeeds or fails :no_convergence
  claim if succeeds {
    2 * limit.pole_count(result.components) + unknowns <= scaled.samples.size
  }

  claim if succeeds and T.is_real() { result.components.all(one => one.mode.is_real()) }

  Scaled { samples, offset, .. } = scaled
  found = search.find(samples, precision, max_poles, offset) catch _ { fail :no_convergence }
  modes.fit(modes.of_poles<T>(found.poles, samples.size), samples, found.tilt, offset)
}

// The rounding of a given baseline looks like an error in it, and a slow tone that's fitted to that
// can overshoot it by up to a half. Returns that height, divided by 2^exponent, or 0 if there's
// none.
fn drift_height<T: Scalar>(samples: [T], options: Options, exponent: Exponent) -> F64 {
  level = options.baseline.given_level() else return 0.0
  if options.noise is not none { return 0.0 }
  1.5 * given_level.resting_error(samples, level).ldexp(-exponent)
}

// Leaves out the components that cancel. It's none if all the others are faint.
fn without_canceling<T: Scalar>(fit: Fit, scaled: Scaled<T>) -> Fit? {
  signal = scaled.offset.removed_from(scaled.samples)
  components = limit.uncanceled(fit.components, signal)
  if components.all(one => one.strength < linear.length(signal) / faint_ratio) { return none }
  Fit { ..fit, components }
}

// Returns as much of a fit as `max_poles` allows, in the user's units.
fn Model.of<T: Scalar>(fit: Fit, scaled: Scaled<T>, interval: F64, options: Options) -> Model
    fails Problem {
  spec is_real = interval > 0.0 and fit.components.all(one => one.mode.is_real())

  claim succeeds or fails :out_of_range
  claim if succeeds {
    result.tones.size <= min(fit.components.size, options.max_poles)
      and has_no_repeats(result.tones)
      and is_baseline_for<T>(result.baseline, options)
  }

  claim if succeeds and is_real {
    result.tones.all(tone => tone.frequency >= 0.0)
      and real_pole_count(result.tones, interval)
        <= min(limit.pole_count(fit.components), options.max_poles)
  }

  // The level is fixed by now, so the tones that the limit drops can't pull it.
  kept = limit.cut(
    fit.components,
    Offset.known(fit.level).removed_from(scaled.samples),
    options.max_poles,
  )
  Model {
    baseline: if options.baseline is :estimated {
      baseline_of<T>(fit.level, scaled.exponent)
    } else {
      options.baseline.given_level()
    },
    tones: tones_of(kept, interval, scaled.exponent),
    has_more: kept.size < fit.components.size,
  }
}

// Whether the error is over `most_error`, with all the tones of the fit that the model was made
// from.
fn Model.fits_worse<T: Scalar>(
  self,
  fit: Fit,
  samples: [T],
  exponent: Int,
  interval: F64,
  most_error: F64,
) -> Bool {
  claim if not @has_more { result == (@error(samples, interval) > most_error) }

  if not @has_more { return @error(samples, interval) > most_error }

  // The dropped tones count in the error, or the limit could choose another fit and its baseline.
  // But one that's too large for a float mustn't fail the call.
  tones = tones_of(fit.components, interval, exponent) catch _ { return false }
  Model { baseline: @baseline, tones }.error(samples, interval) > most_error
}

// It's none if the samples differ, or if there are none.
fn shared_value<T: Scalar>(samples: [T]) -> Complex? {
  first = (try samples.first()).to_complex()
  if samples[1..].all(x => x.to_complex() == first) { first } else { none }
}

spec fn is_baseline_for<T: Scalar>(baseline: Complex?, options: Options) -> Bool {
  if options.baseline is not :estimated {
    return identical(baseline, options.baseline.given_level())
  }

  baseline is some(level) and is_valid_level<T>(level)
}

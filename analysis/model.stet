// Finds the baseline and the tones that the fitted samples support.

part of tones

// What the fitted samples decide.
data Model { baseline: Complex?, tones: List<Tone> = [], has_more: Bool = false }

// With no tones, an estimated baseline is the samples' mean.
fn Model.empty<T: Scalar>(samples: [T], baseline: Baseline) -> Model fails Problem {
  if baseline is not :estimated or samples.is_empty() {
    return Model { baseline: baseline.given_level() }
  }

  if shared_value(samples) is some(value) { return Model { baseline: value } }
  (scaled, exponent) = normalize(samples)
  Model { baseline: baseline_of<T>(mean(scaled), exponent) }
}

// The root mean square of what's left unexplained in the samples from this one on.
fn Model.error<T: Scalar>(self, samples: [T], interval: F64, from: Size = 0) -> F64 {
  require from <= samples.size

  root_mean_square(List.filled_by(samples.size - from, k => {
    samples[from + k] - T.from_complex(sum_after(@baseline, @tones, F64(from + k), interval))
  }))
}

fn find_model<T: Scalar>(samples: [T], interval: F64, options: Options) -> Model fails Problem {
  spec is_finite = samples.all(x => x.to_complex().is_finite())

  claim succeeds or fails :out_of_range or fails :no_convergence
  claim if succeeds and T.is_real() and interval > 0.0 {
    real_pole_count(result.tones, interval)
      <= min((samples.size - estimated_count(result.baseline, options)) / 2, options.max_poles)
  }

  claim if succeeds {
    2 * result.tones.size + estimated_count(result.baseline, options) <= samples.size
      and result.tones.size <= options.max_poles
      and has_no_repeats(result.tones)
  }

  claim if succeeds and is_finite and samples.size > 0 {
    is_baseline_for<T>(result.baseline, options)
  }

  claim if succeeds and T.is_real() and interval > 0.0 {
    result.tones.all(tone => tone.frequency >= 0.0)
  }

  claim if succeeds
      and not result.has_more
      and Model.empty(samples, options.baseline) returns plain {
    not (result.error(samples, interval) > plain.error(samples, interval))
  }

  empty = Model.empty(samples, options.baseline)
  if options.baseline is :estimated and shared_value(samples) is not none { return empty }
  if samples.all(x => x.to_complex().is_zero()) { return empty }

  // The solver squares the samples, which could overflow or underflow at their own scale.
  (scaled, exponent) = normalize_with(samples, options.baseline)
  offset = options.baseline.offset(exponent)
  found = find_poles(samples, scaled, exponent, offset, options) catch _ { fail :no_convergence }
  fit = modes.fit(modes.of_poles<T>(found.poles, samples.size), scaled, found.tilt, offset)
  most_error = empty.error(samples, interval)
  if Model.of(fit, samples, interval, options, most_error) is some(model) { return model }

  // Matching a jump or a spike can take amplitudes that cancel by more than a float can hold. The
  // other tones may still be right, unless they're all too faint to tell from that error.
  rest = offset.removed_from(scaled)
  sound = limit.uncanceled(fit.components, rest)
  if sound.all(one => one.strength < linear.length(rest) / 10.0) { return empty }
  Model.of(Fit { ..fit, components: sound }, samples, interval, options, most_error) else empty
}

// Puts a fit of the normalized samples in the user's units, and keeps it to `max_poles`. It's none
// if the whole fit's error is over `most_error`.
fn Model.of<T: Scalar>(
  fit: Fit,
  samples: [T],
  interval: F64,
  options: Options,
  most_error: F64,
) -> Model? fails Problem {
  spec is_real = interval > 0.0 and fit.components.all(one => one.mode.is_real())

  claim succeeds or fails :out_of_range
  claim if succeeds and result is some(found) and not found.has_more {
    not (found.error(samples, interval) > most_error)
  }

  claim if succeeds and result is some(found) {
    found.tones.size <= min(fit.components.size, options.max_poles)
      and has_no_repeats(found.tones)
      and is_baseline_for<T>(found.baseline, options)
  }

  claim if succeeds and result is some(found) and is_real {
    found.tones.all(tone => tone.frequency >= 0.0)
      and real_pole_count(found.tones, interval) <= min(
        fit.components.size + fit.components.count(one => one.mode.is_pair),
        options.max_poles,
      )
  }

  (scaled, exponent) = normalize_with(samples, options.baseline)
  given = options.baseline.given_level()

  // The rounding of a given baseline looks like an error in it. A tone that's fitted to that can
  // overshoot it by up to a half.
  var components = copy fit.components
  if given is some(level) and options.noise is none {
    height = 1.5 * given_level.resting_error(samples, level).ldexp(-exponent)
    components.retain(one => not one.is_drift_under(height, samples.size))
  }

  prove components.count(one => one.mode.is_pair) <= fit.components.count(one => one.mode.is_pair)

  // The level is fixed by now, so the tones that the limit drops can't pull it.
  kept = limit.cut(components, Offset.known(fit.level).removed_from(scaled), options.max_poles)
  model = Model {
    baseline: if options.baseline is :estimated {
      baseline_of<T>(fit.level, exponent)
    } else {
      given
    },
    tones: tones_of(kept, interval, exponent),
    has_more: kept.size < components.size,
  }

  // The dropped tones count in the error, or the limit could choose another fit and its baseline.
  // But one that's too large for a float mustn't fail the call.
  var whole = copy model
  if model.has_more {
    whole.tones = tones_of(components, interval, exponent) catch _ { return model }
  }

  if whole.error(samples, interval) > most_error { none } else { model }
}

// It's none if the samples differ, or if there are none.
fn shared_value<T: Scalar>(samples: [T]) -> Complex? {
  first = (try samples.first()).to_complex()
  if samples[1..].all(x => x.to_complex() == first) { first } else { none }
}

// The scaled samples were divided by 2^exponent, so only the others still have their digits.
fn find_poles<T: Scalar>(
  samples: [T],
  scaled: [T],
  exponent: Int,
  offset: Offset,
  options: Options,
) -> Found {
  require samples.size > offset.unknown_count(),
    scaled.size == samples.size,
    -1100 <= exponent <= 1100

  claim if succeeds {
    2 * result.poles.size + offset.unknown_count() <= scaled.size
  }

  if options.noise is some(given) {
    deviation = given.ldexp(-exponent)
    steps = Steps.allowed_by(scaled, deviation)
    return poles.find(scaled, :known(deviation), options.max_poles, offset, steps)
  }

  // Every sign of rounding is read from these, so that a stray count can mislead none of them.
  readings = strays.removed_from(scaled)
  if digits.steps(strays.removed_from(samples)) is some(steps) {
    tilting.find(readings, steps.map(step => step.ldexp(-exponent)), options.max_poles, offset)
  } else {
    steps = Steps.shown_by(readings)
    poles.find(
      readings,
      :unknown(rounding.clues(readings, steps, offset)),
      options.max_poles,
      offset,
      steps,
    )
  }
}

spec fn is_baseline_for<T: Scalar>(baseline: Complex?, options: Options) -> Bool {
  if options.baseline is not :estimated {
    return identical(baseline, options.baseline.given_level())
  }

  baseline is some(level) and is_valid_level<T>(level)
}

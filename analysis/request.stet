// Checks a request, and splits its samples into those that are skipped, fitted and held back.

part of tones

fn analyze_any<T: Scalar>(samples: [T], interval: F64, options: Options) -> Analysis fails Problem {
  // The held-back samples have no say in the start, the baseline or the tones.
  claim if succeeds {
    result.start == find_start(samples[..fitted_end(samples.size, options)], options)
  }

  claim if succeeds {
    identical(
      Model { baseline: result.baseline, tones: result.tones, has_more: result.has_more },
      find_model(samples[result.start..fitted_end(samples.size, options)], interval, options),
    )
  }

  if not (interval.is_finite() and interval > 0.0) { fail :bad_interval }
  if options.noise is some(noise) and not (noise.is_finite() and noise >= 0.0) { fail :bad_noise }
  if options.baseline.given_level() is some(level) and not is_valid_level<T>(level) {
    fail :bad_baseline
  }

  if samples.find_where(x => not x.to_complex().is_finite()) is some(i) { fail :bad_sample(i) }

  held_back = options.held_back else samples.size.ceil_div(10)
  if held_back > samples.size { fail :too_many_held_back }

  // A held-back sample that could move the start would have a say in the tones.
  start = find_start(samples[..samples.size - held_back], options)
  Analysis { ..fit_and_check(samples[start..], held_back, interval, options), start }
}

fn find_start<T: Scalar>(samples: [T], options: Options) -> Size {
  if not options.start_at_strike { return 0 }

  scaled = Scaled.of(samples, options.baseline)
  strike.find(scaled.samples, scaled.offset)
}

fn fit_and_check<T: Scalar>(
  samples: [T],
  held_back: Size,
  interval: F64,
  options: Options,
) -> Analysis fails Problem {
  require held_back <= samples.size

  fitted = samples.size - held_back
  model = find_model(samples[..fitted], interval, options)
  Model { baseline, tones, has_more } = model
  check = Check {
    held_back,
    error: model.error(samples, interval, from: fitted),
    signal: root_mean_square(
      samples[fitted..].map(x => x - T.from_complex(baseline else Complex(0.0)))
    ),
  }

  fit_error = model.error(samples[..fitted], interval)
  Analysis { tones, baseline, has_more, fit_error, check: if held_back > 0 { check } else { none } }
}

fn is_valid_level<T: Scalar>(level: Complex) -> Bool {
  level.is_finite() and (level.im == 0.0 or not T.is_real())
}

// Records with a known strike, and the tones that they give from there.

import math { pi }
import tones { Analysis, Baseline, Complex, Options, analyze, analyze_complex }
import /test/signals { Wave, are_near, complex_samples, real_samples }

const at_strike = Options { start_at_strike: true }
const exact = Options { ..at_strike, held_back: 0, noise: 0.0 }
const cosine = Wave { frequency: 8.0, decay_rate: 3.0, amplitude: 2.0 }
const sine = Wave { ..cosine, phase: -pi / 2.0 }
const sine_from_peak = Wave { ..cosine, amplitude: 1.8278624, phase: -0.06283185 }

fn after_quiet(wave: Wave) -> List<F64> { List.filled(20, 0.0) + real_samples([wave], 80, 0.01) }

test "the quiet samples are skipped, and time is counted from the strike" {
  (quiet, held_back) = each((20, 10), (0, 8))
  analysis = analyze(after_quiet(cosine)[20 - quiet..], 0.01, at_strike)
  expect analysis.start == quiet and are_near(analysis.tones, [cosine], 1e-6)
  expect analysis.check is some(check) and check.held_back == held_back and check.error < 1e-6
  expect analysis.fit_error < 1e-6 and analysis.value_at(0.0).is_near(2.0, 1e-6)
}

test "nothing is skipped by default" {
  analysis = analyze(after_quiet(cosine), 0.01)
  expect analysis.start == 0 and analysis.check?.held_back == 10
  expect not are_near(analysis.tones, [cosine], 0.1)
}

test "a sine starts at its first peak, however many samples are held back" {
  held_back: Size? = each(none, 30)
  analysis = analyze(after_quiet(sine), 0.01, Options { ..at_strike, held_back })
  expect analysis.start == 23 and are_near(analysis.tones, [sine_from_peak], 5e-8)
  expect analysis.check?.held_back == (held_back else 10)
}

test "the skipped samples don't count in the fit's error" {
  analysis = analyze(after_quiet(sine), 0.01, Options { ..at_strike, max_poles: 0 })
  expect analysis.start == 23 and analysis.tones.is_empty() and analysis.has_more
  expect analysis.fit_error.is_near(0.6610202, 1e-7)
}

test "the strike is measured from a given or estimated baseline" {
  baseline: Baseline = each(:estimated, :given(9.81))
  analysis = analyze(after_quiet(sine).map(x => 9.81 - x), 0.01, Options { ..at_strike, baseline })
  expect analysis.start == 23
  expect analysis.baseline is some(level) and level.re.is_near(9.81, 1e-6)
  expect are_near(analysis.tones, [Wave { ..sine_from_peak, phase: 3.0787608 }], 1e-6)
}

test "complex samples start at the strike too" {
  wave = Wave { ..cosine, frequency: -8.0, phase: 1.5 }
  samples = List.filled(10, Complex(0.0)) + complex_samples([wave], 90, 0.01)
  analysis = analyze_complex(samples, 0.01, at_strike)
  expect analysis.start == 10 and are_near(analysis.tones, [wave], 1e-6)
}

test "the samples before the strike needn't be quiet" {
  analysis = analyze([1.0, -3.0, 0.0, 8.0, 4.0, 2.0], 1.0, exact)
  expect analysis.start == 3
  expect are_near(analysis.tones, [Wave { decay_rate: F64(2).ln(), amplitude: 8.0 }], 1e-7)
}

test "the earliest of several that tie is the strike" {
  analysis = analyze([0.0, 1.0, 4.0, -4.0, 4.0, -4.0], 1.0, exact)
  expect analysis.start == 2
  expect are_near(analysis.tones, [Wave { frequency: 0.5, amplitude: 4.0 }], 1e-7)
}

test "zeros, or no samples, start at 0 and have no tones" {
  baseline: Baseline = each(:absent, :estimated, :given(9.81))
  analysis = analyze(List.filled(each(0, 20), 0.0), 0.01, Options { ..at_strike, baseline })
  expect analysis.start == 0 and analysis.tones.is_empty()
}

test "equal samples start at 0, and are their own baseline" {
  analysis = analyze(List.filled(20, 21.3), 0.01, Options { ..at_strike, baseline: :estimated })
  expect analysis.start == 0 and analysis.tones.is_empty()
  expect analysis.baseline == Complex { re: 21.3, im: 0.0 }
}

test "a sample that isn't finite is refused with its index as it was passed" {
  index = each(3, 50, 95)
  var samples = after_quiet(cosine)
  samples[index] = each(0.0 / 0.0, F64.infinity())
  expect analyze(samples, 0.01, at_strike) fails :bad_sample(index)
}

test "all of the samples can be held back, but no more" {
  samples = after_quiet(cosine)
  analysis = analyze(samples, 0.01, Options { ..at_strike, held_back: 100 })
  expect analysis.start == 0 and analysis.tones.is_empty() and analysis.check?.held_back == 100
  expect analyze(samples, 0.01, Options { ..at_strike, held_back: 101 }) fails :too_many_held_back
}

test "a held-back glitch neither is the strike nor pulls the mean" {
  options = Options { ..at_strike, baseline: each(:absent, :estimated) }
  var samples = after_quiet(sine)
  clean = analyze(samples, 0.01, options)
  samples[each(90, 99)] = 1000.0
  glitched = analyze(samples, 0.01, options)
  expect glitched.start == 23 and Analysis { ..glitched, check: clean.check } == clean
  expect glitched.check is some(check) and check.error > 300.0
}

test "a strike that's held back is missed, and fails the check" {
  analysis = analyze(after_quiet(cosine), 0.01, Options { ..at_strike, held_back: 80 })
  expect analysis.start == 0 and analysis.tones.is_empty()
  expect analysis.check is some(check) and check.held_back == 80 and check.error > 0.5
}

test "a strike in the last fitted sample leaves too few for a tone" {
  analysis = analyze(after_quiet(cosine), 0.01, Options { ..at_strike, held_back: 79 })
  expect analysis.start == 20 and analysis.tones.is_empty() and analysis.fit_error == 2.0
}

// Signals that settle on a known baseline, which is given or estimated.

import math { pi }
import tones { Analysis, Baseline, Complex, Options, Problem, analyze, analyze_complex }
import /test/signals { Wave, are_near, complex_samples, real_samples, written_to }

const cooling = Wave { decay_rate: 1.0 / 900.0, amplitude: 65.0 }
const halving = Wave { decay_rate: F64(2).ln(), amplitude: 8.0 }
const capacitor = Wave { decay_rate: 1.0, amplitude: 5.0 }
const estimated = Options { baseline: :estimated }

fn samples_on(level: F64, waves: [Wave], size: Size, interval: F64) -> List<F64> {
  real_samples(waves, size, interval).map(x => level + x)
}

fn has_level(analysis: Analysis, level: F64, tolerance: F64 = 0.0) -> Bool {
  analysis.baseline is some(found) and (found.re - level).abs() <= tolerance and found.im == 0.0
}

fn has_errors_under(analysis: Analysis, limit: F64) -> Bool {
  analysis.fit_error < limit and analysis.check is some(check) and check.error < limit
}

fn analyze_exact(samples: [F64], baseline: Baseline) -> Analysis {
  analyze(samples, 1.0, Options { baseline, held_back: 0, noise: 0.0 })
}

test "there's no baseline by default, so a level is a tone" {
  analysis = analyze(samples_on(21.0, [cooling], 60, 30.0), 30.0)
  expect analysis.baseline is none
  expect are_near(analysis.tones, [cooling, Wave { amplitude: 21.0 }], 1e-9)
}

test "a cooling curve is a baseline and one tone, and the value and the errors include both" {
  options = Options { baseline: each(:given(21.0), :estimated), max_poles: each(1, 64) }
  analysis = analyze(samples_on(21.0, [cooling], 60, 30.0), 30.0, options)
  expect has_level(analysis, 21.0, 1e-9) and are_near(analysis.tones, [cooling], 1e-10)
  expect not analysis.tones[0].is_growing and not analysis.has_more
  expect analysis.value_at(0.0).is_near(86.0, 1e-9) and analysis.value_at(1e5).is_near(21.0, 1e-9)
  expect has_errors_under(analysis, 1e-9)
  expect analysis.check is some(check) and check.signal.is_near(9.917395, 1e-6)
}

test "the tones that the limit drops don't pull the baseline" {
  samples = samples_on(21.0, [cooling], 60, 30.0)
  options = Options { baseline: each(:given(21.0), :estimated) }
  cut = analyze(samples, 30.0, Options { ..options, max_poles: 0 })
  expect has_level(cut, 21.0, 1e-9) and cut.baseline == analyze(samples, 30.0, options).baseline
  expect cut.tones.is_empty() and cut.has_more
}

test "the held-back samples have no say in the baseline" {
  samples = samples_on(21.0, [cooling], 60, 30.0)
  options = Options { baseline: each(:given(21.0), :estimated) }
  before = analyze(samples, 30.0, options)
  after = analyze(samples[..54] + List.filled(6, 1000.0), 30.0, options)
  expect after.baseline == before.baseline and after.tones == before.tones
}

test "a tone that grows away from its baseline is flagged" {
  wave = Wave { decay_rate: -0.05, amplitude: 0.01 }
  analysis = analyze(samples_on(3.0, [wave], 60, 1.0), 1.0, estimated)
  expect has_level(analysis, 3.0, 1e-9) and are_near(analysis.tones, [wave], 1e-9)
  expect analysis.tones[0].is_growing
}

test "an estimated baseline that's too large for a float is refused, though every sample fits" {
  samples = List.filled_by(20, n => 1e308 * (2.0 - (-0.05 * F64(n)).exp()))
  expect analyze(samples, 1.0, estimated) fails :out_of_range
}

test "complex samples have a complex baseline" {
  level = Complex { re: 1.0, im: -2.0 }
  wave = Wave { frequency: -8.0, decay_rate: 3.0, amplitude: 2.0, phase: 0.5 }
  samples = complex_samples([wave], 100, 0.01).map(z => level + z)
  analysis =
    analyze_complex(samples, 0.01, Options { baseline: each(:given_complex(level), :estimated) })
  expect analysis.baseline is some(found) and (found - level).abs() < 1e-9
  expect are_near(analysis.tones, [wave], 1e-9) and has_errors_under(analysis, 1e-9)
  expect (analysis.complex_value_at(100.0) - level).abs() < 1e-9
}

test "a given baseline uses up no samples" {
  two = analyze_exact([9.0, 5.0], :given(1.0))
  expect has_level(two, 1.0) and are_near(two.tones, [halving], 1e-12)

  empty = analyze_exact([], :given(1.0))
  expect has_level(empty, 1.0) and empty.tones.is_empty()
}

test "an estimated baseline uses up one sample" {
  three = analyze_exact([9.0, 5.0, 3.0], :estimated)
  expect has_level(three, 1.0, 1e-12) and are_near(three.tones, [halving], 1e-12)

  two = analyze_exact([9.0, 5.0], :estimated)
  expect has_level(two, 7.0, 1e-12) and two.tones.is_empty() and two.fit_error.is_near(2.0, 1e-12)
  expect has_level(analyze_exact([9.0], :estimated), 9.0)

  // Estimating the noise takes one more, as it does with no baseline.
  options = Options { ..estimated, held_back: 0 }
  expect analyze([9.0, 5.0, 3.0], 1.0, options).tones.is_empty()
  expect are_near(analyze([9.0, 5.0, 3.0, 2.0], 1.0, options).tones, [halving], 1e-12)
}

test "no fitted samples give no estimated baseline" {
  size = each(0, 3)
  analysis = analyze(List.filled(size, 9.0), 1.0, Options { ..estimated, held_back: size })
  expect analysis.baseline is none and analysis.tones.is_empty()
}

test "a baseline doesn't hide the readings' digits" {
  readings = samples_on(1.0 / 3.0, [capacitor], 100, 0.1).map(x => written_to(x, 3))
  analysis = analyze(readings, 0.1, Options { baseline: each(:given(1.0 / 3.0), :estimated) })
  expect has_level(analysis, 1.0 / 3.0, 0.001) and are_near(analysis.tones, [capacitor], 0.005)
}

test "a float's own rounding of a large baseline isn't a tone" {
  level = each(101_325.0, -1e10)
  options = Options { baseline: each(:given(level), :estimated), noise: each(none, 0.0) }
  found = analyze(samples_on(level, [capacitor], 80, 0.5), 0.5, options).tones
  expect are_near(found, [capacitor], 1e-5)
}

test "the error in a given baseline is an ordinary tone" {
  analysis = analyze(List.filled(20, 21.3), 1.0, Options { baseline: :given(20.0) })
  expect has_level(analysis, 20.0) and are_near(analysis.tones, [Wave { amplitude: 1.3 }], 1e-12)
  expect not analysis.tones[0].is_growing

  high = analyze(samples_on(21.0, [cooling], 60, 30.0), 30.0, Options { baseline: :given(23.0) })
  expect are_near(high.tones, [cooling, Wave { amplitude: 2.0, phase: pi }], 1e-9)
}

test "a given baseline may be of any size beside the samples" {
  (sample, level, phase) = each((1e-300, 1e300, pi), (1e300, 1e-300, 0.0))
  analysis = analyze(List.filled(20, sample), 1.0, Options { baseline: :given(level) })
  expect has_level(analysis, level)
  expect are_near(analysis.tones, [Wave { amplitude: 1e300, phase }], 1e-9)
}

test "zeros have no tones whatever is given, and the errors show the difference" {
  analysis = analyze(List.filled(20, 0.0), 1.0, Options { baseline: :given(5.0) })
  expect has_level(analysis, 5.0) and analysis.tones.is_empty()
  expect analysis.fit_error.is_near(5.0, 1e-12)
  expect analysis.check is some(check) and check.error.is_near(5.0, 1e-12)
}

test "equal samples are exactly their baseline, and have no tones" {
  level = each(21.3, 0.0, -1.7e308, 5e-324)
  options = Options { baseline: each(:given(level), :estimated) }
  analysis = analyze(List.filled(each(2, 20, 50), level), 1.0, options)
  expect has_level(analysis, level) and analysis.tones.is_empty() and analysis.fit_error == 0.0
}

test "a given baseline that isn't finite is refused, even with no samples" {
  bad = each(F64.nan(), F64.infinity(), -F64.infinity())
  size = each(0, 20)
  baseline = each(Baseline.given(bad), Baseline.given_complex(Complex { re: 1.0, im: bad }))
  expect analyze(List.filled(size, 1.0), 1.0, Options { baseline }) fails :bad_baseline
  expect analyze_complex(List.filled(size, Complex(1.0)), 1.0, Options {
    baseline,
  }) fails :bad_baseline
}

test "real samples can't be given a baseline with an imaginary part" {
  expect analyze_exact([9.0, 5.0], :given_complex(Complex {
    re: 1.0,
    im: 1e-300,
  })) fails :bad_baseline

  expect has_level(analyze_exact([9.0, 5.0], :given_complex(Complex(1.0))), 1.0)
  expect "{Problem.bad_baseline}" == "the baseline has to be finite, and real if the samples are"
}

test "a ramp is matched by a finite baseline and a tone that cancel" {
  samples = List.filled_by(each(5, 20, 50, 51), n => 1.0 + F64(n) / 7.0)
  analysis = analyze(samples, 1.0, estimated)
  expect analysis.baseline is some(level) and level.re.is_finite()
  expect has_errors_under(analysis, 1e-5)
  expect analysis.tones.size == 1 and not analysis.tones[0].is_growing
}

test "so is the very start of a slow decay or growth" {
  rate = each(1.0, -1.0) * F64(10).powi(-each(3..16))
  samples = List.filled_by(30, n => (-rate * F64(n)).expm1() / rate)
  expect has_errors_under(analyze(samples, 1.0, estimated), 1e-4)
}

test "a parabola or a cubic is matched too, in real or complex samples" {
  (size, power) = (each(12, 21, 30), each(1..=3))
  samples = List.filled_by(size, n => (F64(n) / F64(size) - 0.3).powi(power))
  turned = samples.map(x => Complex.polar(x, 1.0))
  options = Options { ..estimated, noise: 0.0 }
  expect has_errors_under(analyze(samples, 1.0, options), 1e-5)
  expect has_errors_under(analyze_complex(turned, 1.0, options), 1e-5)
}

test "a limit keeps the tone that cancels a ramp's baseline" {
  var samples = real_samples([Wave { frequency: 0.13 }], 60, 1.0)
  for n in 0..samples.size { samples[n] += 0.0005 * F64(n) }

  cut = analyze(samples, 1.0, Options { ..estimated, max_poles: each(1, 2) })
  expect cut.baseline == analyze(samples, 1.0, estimated).baseline
  expect cut.has_more and cut.fit_error.is_near(F64(0.5).sqrt(), 0.01)
}

// A quiet converter gives a stray count now and then, long after the signal has come to rest.

import tones { Baseline, Options, Tone, analyze, analyze_complex }
import /test/signals { Wave, are_close, complex_samples, map_parts, real_readings, real_samples }

const modes = [
  Wave { frequency: 100.0, decay_rate: 50.0, amplitude: 100.0 },
  Wave { frequency: 230.0, decay_rate: 50.0, amplitude: 100.0 },
]

fn pair() -> List<F64> { real_samples(modes, 4000, 0.001).map(x => x.round()) }

fn with_stray(take counts: List<F64>, index: Size) -> List<F64> {
  var changed = counts
  changed[index] += 1.0
  changed
}

fn rates_of(found: [Tone]) -> List<(F64, F64)> {
  found.map(tone => (tone.frequency, tone.decay_rate))
}

test "a stray count in a quiet tail costs no tone, whatever the baseline" {
  set_time_limit(120s)
  (level, baseline) =
    each((0.0, Baseline.absent), (512.0, Baseline.estimated), (512.0, Baseline.given(512.0)))
  counts = with_stray(pair(), 2000).map(x => level + x)
  expect are_close(analyze(counts, 0.001, Options { baseline }).tones, modes)
}

test "a stray count moves no frequency or decay rate, but still counts in the fit's error" {
  set_time_limit(120s)
  (clean, strayed) = (analyze(pair(), 0.001), analyze(with_stray(pair(), 2000), 0.001))
  expect clean.fit_error.is_near(0.0544, 0.0001) and strayed.fit_error.is_near(0.0569, 0.0001)
  expect are_close(clean.tones, modes) and rates_of(strayed.tones) == rates_of(clean.tones)
}

test "a held-back stray shows only in the check" {
  set_time_limit(120s)
  (clean, strayed) = (analyze(pair(), 0.001), analyze(with_stray(pair(), 3800), 0.001))
  expect strayed.tones == clean.tones and strayed.fit_error == clean.fit_error
  expect strayed.check is some(check)
    and check.held_back == 400
    and check.error.is_near(0.05, 1e-6)
    and check.signal.is_near(0.05, 1e-6)
}

test "a stray may be imaginary" {
  set_time_limit(120s)
  waves = [modes[0], Wave { ..modes[1], frequency: -230.0 }]
  var counts = map_parts(complex_samples(waves, 4000, 0.001), x => x.round())
  counts[2000].im = 1.0
  expect are_close(analyze_complex(counts, 0.001).tones, waves)
}

test "a strike, a baseline and a stray work together" {
  set_time_limit(120s)
  counts = with_stray(List.filled(200, 0.0) + pair(), 2200).map(x => 512.0 + x)
  options = Options { start_at_strike: true, baseline: each(:estimated, :given(512.0)) }
  analysis = analyze(counts, 0.001, options)
  expect analysis.start == 200 and analysis.check?.held_back == 420
  expect analysis.baseline is some(level) and level.re.is_near(512.0, 0.01)
  expect are_close(analysis.tones, modes)
}

test "a stray that's too small to survive scaling doesn't hide the readings' digits" {
  wave = Wave { decay_rate: 0.1, amplitude: 5e300 }
  var readings = real_readings([wave], 100, 1.0, 3) + List.filled(60, 0.0)
  readings[130] = 1e-30 / 3.0
  expect are_close(analyze(readings, 1.0).tones, [wave])
}

test "a spike isn't taken for a stray, even if its height is too large for a float" {
  var samples = real_samples([Wave {}, Wave { decay_rate: 1.0, amplitude: 0.7 }], 100, 1.0)
  samples[80] = -1.0
  options = Options { baseline: :estimated }
  huge = analyze(samples.map(x => x.ldexp(1023)), 1.0, options).tones
  expect huge.size > 1 and rates_of(huge) == rates_of(analyze(samples, 1.0, options).tones)
}

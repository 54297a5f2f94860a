// What's too slow for the ordinary tests: a long record, and many short ones.

import tones
import ./records { has_few_false_alarms }
import ./signals { Wave, real_samples, roughly_written_to, with_noise }

// The record holds only nine cycles, so a short window would see little more than noise.
fn check_long_record(size: Size) {
  interval = 1.0 / F64(size)
  samples =
    with_noise(real_samples([Wave { frequency: 9.3, decay_rate: 2.0 }], size, interval), 0.1, 1)

  analysis = tones.analyze(samples, interval)
  [tone] = analysis.tones else { panic("a long record gave {analysis.tones.size} tones") }
  is_right = tone.frequency.is_near(9.3, 0.005)
    and tone.decay_rate.is_near(2.0, 0.02)
    and tone.amplitude.is_near(1.0, 0.01)
    and tone.phase.is_near(0.0, 0.01)
  if not is_right { panic("a long record gave the wrong tone") }
}

const discharge = Wave { decay_rate: 1.0, amplitude: 5.0 }

// Dozens of readings in a row are equal, and their step changes with each power of ten.
fn check_long_discharge(size: Size) {
  interval = 10.0 / F64(size)
  readings = real_samples([discharge], size, interval).map(x => roughly_written_to(x, 3))

  analysis = tones.analyze(readings, interval)
  [tone] = analysis.tones else { panic("a long discharge gave {analysis.tones.size} tones") }
  is_right = tone.frequency == 0.0
    and tone.decay_rate.is_near(1.0, 0.001)
    and tone.amplitude.is_near(5.0, 0.005)
  if not is_right { panic("a long discharge gave the wrong tone") }
}

// Noise that's louder than the rounding needs one search, just as it does if its level is given. So
// the two times are alike on any machine, where a second search would take six times as long.
fn check_noisy_readings_are_fast(size: Size) {
  exact = real_samples([discharge], size, 10.0 / F64(size))
  readings = with_noise(exact, 0.001, 1).map(x => roughly_written_to(x, 6))

  // The best of several tries leaves out the moments when the machine was busy.
  var estimated = F64.infinity(), given = F64.infinity()
  for _ in 0..10 {
    estimated = min(estimated, seconds_to_find(1, readings, tones.Options {}))
    given = min(given, seconds_to_find(1, readings, tones.Options { noise: 0.001 }))
  }

  Console.print("noisy readings took {estimated} s, and {given} s with their noise given")
  if estimated > 3.0 * given { panic("noisy readings were slow") }
}

fn seconds_to_find(tone_count: Size, readings: [F64], options: tones.Options) -> F64 {
  start = Clock.monotonic()
  if tones.analyze(readings, 1.0, options).tones.size != tone_count {
    panic("the count of tones is wrong")
  }

  (Clock.monotonic() - start).float_seconds()
}

// The record ends after half of a time constant, long before it settles.
fn cooling_readings(size: Size) -> List<F64> {
  waves = [Wave { amplitude: 21.0 }, Wave { decay_rate: 0.5, amplitude: 65.0 }]
  with_noise(real_samples(waves, size, 1.0 / F64(size)), 0.1, 1).map(x => x.round_to(1))
}

fn check_long_cooling(size: Size) {
  options = tones.Options { baseline: :estimated }
  analysis = tones.analyze(cooling_readings(size), 1.0 / F64(size), options)
  [tone] = analysis.tones else { panic("a long cooling gave {analysis.tones.size} tones") }
  is_right = tone.decay_rate.is_near(0.5, 0.001)
    and analysis.baseline is some(level)
    and level.re.is_near(21.0, 0.1)
  if not is_right { panic("a long cooling gave the wrong tone or baseline") }
}

fn check_baseline_is_fast(size: Size, baseline: tones.Baseline) {
  readings = cooling_readings(size)
  var with_baseline = F64.infinity(), without = F64.infinity()
  for _ in 0..20 {
    with_baseline = min(with_baseline, seconds_to_find(1, readings, tones.Options { baseline }))
    without = min(without, seconds_to_find(2, readings, tones.Options {}))
  }

  Console.print(
    "cooling took {with_baseline} s with its baseline {baseline}, and {without} s without"
  )
  if with_baseline > 2.0 * without { panic("a baseline was slow") }
}

fn main() {
  check_long_record(200_000)
  check_long_discharge(100_000)
  check_noisy_readings_are_fast(10_000)
  check_long_cooling(200_000)
  check_baseline_is_fast(5000, :estimated)
  check_baseline_is_fast(5000, :given(21.0))
  if not [4, 8, 20, 50].all(size => has_few_false_alarms(size)) {
    panic("noise too often gave tones")
  }
}

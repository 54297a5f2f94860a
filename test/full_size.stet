// What's too slow for the ordinary tests: a long record, and many short ones.

import math { tau }
import random
import tones

// The record holds only nine cycles, so a short window would see little more than noise.
fn check_long_record(size: Size) {
  var rng = random.new(1)
  interval = 1.0 / F64(size)
  samples = List.filled_by(size, n => {
    time = F64(n) * interval
    (-2.0 * time).exp() * (tau * 9.3 * time).cos() + 0.1 * rng.normal()
  })

  analysis = tones.analyze(samples, interval)
  [tone] = analysis.tones else { panic("a long record gave {analysis.tones.size} tones") }
  is_right = tone.frequency.is_near(9.3, 0.005)
    and tone.decay_rate.is_near(2.0, 0.02)
    and tone.amplitude.is_near(1.0, 0.01)
    and tone.phase.is_near(0.0, 0.01)
  if not is_right { panic("a long record gave the wrong tone") }
}

fn written_to(volts: F64, digits: Int) -> F64 {
  step = F64(10).pow(volts.abs().log10().floor() + 1.0 - F64(digits))
  (volts / step).round() * step
}

// Dozens of readings in a row are equal, and their step changes with each power of ten.
fn check_long_discharge(size: Size) {
  interval = 10.0 / F64(size)
  readings = List.filled_by(size, n => written_to(5.0 * (-F64(n) * interval).exp(), 3))

  analysis = tones.analyze(readings, interval)
  [tone] = analysis.tones else { panic("a long discharge gave {analysis.tones.size} tones") }
  is_right = tone.frequency == 0.0
    and tone.decay_rate.is_near(1.0, 0.001)
    and tone.amplitude.is_near(5.0, 0.005)
  if not is_right { panic("a long discharge gave the wrong tone") }
}

// Noise that's louder than the rounding needs one search, just as it does if its level is given. So
// the two times are alike on any machine, where a second search would take six times as long.
fn check_noisy_readings_are_fast(size: Size) {
  var rng = random.new(1)
  readings = List.filled_by(size, n => {
    written_to(5.0 * (-10.0 * F64(n) / F64(size)).exp() + 0.001 * rng.normal(), 6)
  })

  // The best of several tries leaves out the moments when the machine was busy.
  var estimated = F64.infinity(), given = F64.infinity()
  for _ in 0..10 {
    estimated = min(estimated, seconds_to_find(1, readings, tones.Options {}))
    given = min(given, seconds_to_find(1, readings, tones.Options { noise: 0.001 }))
  }

  Console.print("noisy readings took {estimated} s, and {given} s with their noise given")
  if estimated > 3.0 * given { panic("noisy readings were slow") }
}

fn seconds_to_find(tone_count: Size, readings: [F64], options: tones.Options) -> F64 {
  start = Clock.monotonic()
  if tones.analyze(readings, 1.0, options).tones.size != tone_count {
    panic("the count of tones is wrong")
  }

  (Clock.monotonic() - start).float_seconds()
}

// The record ends after half of a time constant, long before it settles.
fn cooling_readings(size: Size) -> List<F64> {
  var rng = random.new(1)
  List.filled_by(
    size,
    n => (21.0 + 65.0 * (-0.5 * F64(n) / F64(size)).exp() + 0.1 * rng.normal()).round_to(1),
  )
}

fn check_long_cooling(size: Size) {
  options = tones.Options { baseline: :estimated }
  analysis = tones.analyze(cooling_readings(size), 1.0 / F64(size), options)
  [tone] = analysis.tones else { panic("a long cooling gave {analysis.tones.size} tones") }
  is_right = tone.decay_rate.is_near(0.5, 0.001)
    and analysis.baseline is some(level)
    and level.re.is_near(21.0, 0.1)
  if not is_right { panic("a long cooling gave the wrong tone or baseline") }
}

fn check_baseline_is_fast(size: Size, baseline: tones.Baseline) {
  readings = cooling_readings(size)
  var with_baseline = F64.infinity(), without = F64.infinity()
  for _ in 0..20 {
    with_baseline = min(with_baseline, seconds_to_find(1, readings, tones.Options { baseline }))
    without = min(without, seconds_to_find(2, readings, tones.Options {}))
  }

  Console.print(
    "cooling took {with_baseline} s with its baseline {baseline}, and {without} s without"
  )
  if with_baseline > 2.0 * without { panic("a baseline was slow") }
}

// The README says about 1 in 1,000, and this allows 2.
fn check_false_alarms(size: Size) {
  var rng = random.new(size), false_alarms = 0
  for _ in 0..5000 {
    noise = List.filled_by(size, _ => rng.normal())
    if not tones.analyze(noise, 1.0).tones.is_empty() { false_alarms += 1 }
  }

  if false_alarms > 10 {
    panic("{false_alarms} of 5000 noise records of size {size} had tones")
  }
}

fn main() {
  check_long_record(200_000)
  check_long_discharge(100_000)
  check_noisy_readings_are_fast(10_000)
  check_long_cooling(200_000)
  check_baseline_is_fast(5000, :estimated)
  check_baseline_is_fast(5000, :given(21.0))
  for size in [4, 8, 20, 50] { check_false_alarms(size) }
}

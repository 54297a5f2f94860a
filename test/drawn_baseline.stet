// Draws one decay on a baseline, in white noise, and measures how much its level and rate scatter.

import math
import random
import tones { Baseline, Options }
import ./records { has_few_false_alarms }

// Time is counted in samples.
data Decay { level: F64, amplitude: F64, rate: F64 }

fn Decay.value(self, n: Int) -> F64 { @level + @amplitude * (-@rate * F64(n)).exp() }

// It's none unless there's exactly one tone, which is a plain decay.
fn find_decay(samples: [F64], baseline: Baseline) -> Decay? {
  analysis = tones.analyze(samples, 1.0, Options { baseline })
  [tone] = analysis.tones else return none
  if tone.is_growing or tone.frequency != 0.0 { return none }
  Decay { level: (try analysis.baseline).re, amplitude: tone.amplitude, rate: tone.decay_rate }
}

fn scatter(found: [Decay], error_of: fn(Decay) -> F64) -> F64 {
  (math.sum_of(found, decay => error_of(decay).powi(2)) / F64(found.size)).sqrt()
}

// Fits a straight line to the samples against exp(-rate * n).
fn fit_at_rate(samples: [F64], rate: F64) -> Decay {
  shape = List.filled_by(samples.size, n => (-rate * F64(n)).exp())
  mean = math.sum_of(shape, x => x) / F64(samples.size)
  centered = shape.map(x => x - mean)
  amplitude = math.dot(centered, samples) / math.dot(centered, centered)
  Decay {
    level: math.sum_of(samples, x => x) / F64(samples.size) - amplitude * mean,
    amplitude,
    rate,
  }
}

fn misfit(samples: [F64], rate: F64) -> F64 {
  decay = fit_at_rate(samples, rate)
  errors = List.filled_by(samples.size, n => samples[n] - decay.value(n))
  math.dot(errors, errors)
}

// The plain least-squares fit, by a ternary search around the true rate.
fn best_fit(samples: [F64], true_rate: F64) -> Decay {
  var low = true_rate / 3.0, high = 3.0 * true_rate
  for _ in 0..35 {
    third = (high - low) / 3.0
    if misfit(samples, low + third) < misfit(samples, high - third) {
      high -= third
    } else {
      low += third
    }
  }

  fit_at_rate(samples, low)
}

// The record lasts `lifetimes` time constants.
fn scatters_like_best_fit(size: Size, lifetimes: F64, noise: F64) -> Bool {
  truth = Decay { level: 21.0, amplitude: 65.0, rate: lifetimes / F64(size) }
  var rng = random.new(size), found = List<Decay>(), best = List<Decay>()
  for _ in 0..200 {
    samples = List.filled_by(size, n => truth.value(n) + noise * rng.normal())
    found.push(find_decay(samples, :estimated) else continue)
    best.push(best_fit(samples[..9 * size / 10], truth.rate))
  }

  level = scatter(found, x => x.level - truth.level) / scatter(best, x => x.level - truth.level)
  rate = scatter(found, x => x.rate - truth.rate) / scatter(best, x => x.rate - truth.rate)
  Console.print("{size} samples, {lifetimes} lifetimes, noise {noise}: {found.size} of 200 found")
  Console.print("  scatter over the fit's: level {level.to_fixed(2)}, rate {rate.to_fixed(2)}")
  found.size >= 196 and max(level, rate) <= 1.5
}

// Readings of 21 + 65 exp(-t / 900) that are 30 s apart, to one decimal place.
fn cooling_records() -> List<List<F64>> {
  truth = Decay { level: 21.0, amplitude: 65.0, rate: 30.0 / 900.0 }
  var rng = random.new(1)
  List.filled_by(
    1000,
    _ => List.filled_by(60, n => (truth.value(n) + 0.1 * rng.normal()).round_to(1)),
  )
}

fn finds_cooling(baseline: Baseline, most_degrees: F64, most_seconds: F64) -> Bool {
  found = cooling_records().filter_map(readings => find_decay(readings, baseline))
  degrees = scatter(found, decay => decay.level - 21.0)
  seconds = scatter(found, decay => 30.0 / decay.rate - 900.0)
  Console.print("cooling, {baseline}: {found.size} found, off by {degrees} degrees and {seconds} s")
  found.size >= 980 and degrees <= most_degrees and seconds <= most_seconds
}

fn main() {
  var results: List<Bool> = [
    finds_cooling(:estimated, 0.2, 6.0),
    finds_cooling(:given(21.0), 0.0, 1.5),
    cooling_records().all(readings => tones.analyze(readings, 30.0).tones.size == 2),
  ]

  for size in [20, 60, 400] {
    for (lifetimes, noise) in [
      (0.05, 0.001),
      (0.3, 0.05),
      (1.0, 0.5),
      (2.0, 2.0),
      (5.0, 2.0),
      (15.0, 0.1),
      (15.0, 2.0),
      (40.0, 0.5),
    ] {
      results.push(scatters_like_best_fit(size, lifetimes, noise))
    }
  }

  for size in [5, 6, 8, 20, 50] {
    results.push(has_few_false_alarms(size, 21.0, Options { baseline: :estimated }))
  }

  if results.has(false) { panic("a baseline or its tone was too often wrong") }
}

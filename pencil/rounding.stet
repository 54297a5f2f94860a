// Looks in the samples for signs of rounding that isn't like white noise.

import math
import ../numeric/complex { Complex, Scalar }
import ../numeric/scale { midrange }
import ./digits
import ./grid
import ./noise { Clues }
import ./offset { Offset }
import ./rest { MainRest, is_long_rest, is_rest, shortest_rest }
import ./runs

// This many readings in a row seldom come again by chance.
const pattern_size = 16

// It's a hair over a half, since a level that's midway between two steps may be read as either.
const half_step = 0.501

pub fn clues<T: Scalar>(samples: [T], offset: Offset) -> Clues {
  claim if result.stair_steps is some(steps) { steps.size == samples.size }

  quarter = samples.size.ceil_div(4)
  quieter_end =
    min(height(samples.first_items(quarter), offset), height(samples.last_items(quarter), offset))
  Clues {
    at_least: noise_level(samples),
    stair_steps: Stairs.of(samples).map(stairs => List.filled(samples.size, stairs.step)),
    is_uneven: height(samples, offset) > 8.0 * quieter_end,
  }
}

// An unknown offset's level mustn't decide which tones are found, so there it's measured from the
// samples' own middle, and not from 0.
fn height<T: Scalar>(samples: [T], offset: Offset) -> F64 {
  if offset is not :unknown(_) { return peak(samples) }

  middle = midrange(samples)
  peak(samples.map(x => x - middle))
}

pub fn peak<T: Scalar>(samples: [T]) -> F64 {
  var largest = 0.0
  for x in samples { largest = max(largest, x.to_complex().abs()) }
  largest
}

// A slow or fading signal that's read to a fixed step gives runs of equal readings.
data Stairs {
  // The least change from one reading to the next.
  step: F64,

  // The runs' sizes. The longest is left out, since that's where the signal rests. Any other rest
  // counts as a short one, which stands for the error of the stray that cut it off.
  runs: List<Size>,
}

// It's none if the samples show no rounding.
fn Stairs.of<T: Scalar>(samples: [T]) -> Stairs? {
  step = grid.least_change(samples)
  var span = 0.0
  for sample in samples { span = max(span, distance(sample, samples[0])) }

  var all = runs.of(samples)
  main_rest = MainRest.of(all)
  longest = all.swap_remove(try all.find_max_by(run => run.size)).size

  // An exact signal, such as a square wave, can have runs too. But it has few levels, and moves on.
  is_staircase = longest >= 3 and span >= 8.0 * step
  has_settled = is_long_rest(longest, samples.size)
  if all.is_empty() or not (is_staircase or has_settled) { return none }
  Stairs { step, runs: all.map(run => if main_rest.has(run) { shortest_rest } else { run.size }) }
}

// Whether the readings repeat, in runs or in the cycles of a pattern.
pub fn has_repeats<T: Scalar>(samples: [T], step: F64) -> Bool {
  if Stairs.of(samples) is not none { return true }

  parts = [samples.map(x => x.to_complex().re), samples.map(x => x.to_complex().im)]
  parts.any(readings => occurrences(readings, readings.first_items(pattern_size), step) > 1)
}

// The errors in stairs are far from white noise: they're alike within a run, and stop when the
// signal settles. The weakest singular values would miss them, so they're estimated from the runs.
//
// Returns the standard deviation of white noise that would reach as high as the rounding does, or 0
// if the samples show no rounding.
fn noise_level<T: Scalar>(samples: [T]) -> F64 {
  stairs = Stairs.of(samples) else return 0.0

  // An error is spread evenly over one step, in each of a complex number's parts, and counts once
  // for each sample of its run.
  variance_in_steps = if T.is_real() { 1.0 / 12.0 } else { 1.0 / 6.0 }
  var weight = 0.0
  for run in stairs.runs { weight += F64(run).powi(2) }
  stairs.step * (variance_in_steps * weight / F64(samples.size)).sqrt()
}

fn distance<T: Scalar>(a: T, b: T) -> F64 { (a - b).to_complex().abs() }

// A level that's between two steps is read with the same error for as long as the signal rests on
// it. Returns that error's size, or 0 if the readings don't rest within half a step of the level.
pub fn resting_error<T: Scalar>(samples: [T], level: Complex) -> F64 {
  steps = digits.steps(samples) else List.filled(samples.size, Complex(0.0))
  re = part_resting_error(samples.map(x => x.to_complex().re), steps.map(step => step.re), level.re)
  im = part_resting_error(samples.map(x => x.to_complex().im), steps.map(step => step.im), level.im)
  re.hypot(im)
}

fn part_resting_error(readings: [F64], steps: [F64], level: F64) -> F64 {
  require steps.size == readings.size

  nearest = readings.find_min_by(reading => (reading - level).abs()) else return 0.0
  error = (readings[nearest] - level).abs()

  // A signal that comes to rest in a jump or two doesn't show how fine its step is.
  var step = steps[nearest]
  if Stairs.of(readings) is some(stairs) and stairs.runs.size > 2 { step = max(step, stairs.step) }

  rests_there = runs.of(readings)
    .any(run => run.reading.re == readings[nearest] and is_rest(run, readings.size))
  if rests_there and error <= half_step * step { error } else { 0.0 }
}

// Returns the standard deviation that each sample's rounding counts for, given its parts' steps.
pub fn deviations<T: Scalar>(samples: [T], steps: [Complex]) -> List<F64> {
  require steps.size == samples.size

  claim result.size == samples.size

  re = part_deviations(samples.map(x => x.to_complex().re), steps.map(step => step.re))
  im = part_deviations(samples.map(x => x.to_complex().im), steps.map(step => step.im))
  List.filled_by(samples.size, n => re[n].hypot(im[n]))
}

// An error is spread evenly over one step. It counts once for each time that it's repeated, along a
// run of equal readings or in the cycles of a pattern, unless the signal has settled.
fn part_deviations(readings: [F64], steps: [F64]) -> List<F64> {
  require steps.size == readings.size

  claim result.size == readings.size

  cycles = max(
    occurrences(
      readings,
      readings.first_items(pattern_size),
      peak(steps.first_items(pattern_size)),
    ),
    occurrences(readings, readings.last_items(pattern_size), peak(steps.last_items(pattern_size))),
  )

  // This many repeats hide a steady tone of one step, which is more than rounding can make.
  most_repeats = max(1.0, F64(readings.size) / 8.0)

  all = runs.of(readings)
  main_rest = MainRest.of(all)
  var rest_size = 0
  for k, run in all {
    invariant 0 <= rest_size <= all[..k].sum(one => one.size)

    if main_rest.has(run) { rest_size += run.size }
  }

  var repeats = List<F64>()
  for k, run in all {
    invariant repeats.size == all[..k].sum(one => one.size)

    has_settled = main_rest.has(run) and is_long_rest(rest_size, readings.size)
    count = if has_settled { 0.0 } else { min(F64(max(run.size, cycles)), most_repeats) }
    repeats.grow_by(run.size, count)
  }

  List.filled_by(readings.size, n => steps[n] * (repeats[n] / 12.0).sqrt())
}

// Counts the places where the readings have the pattern's shape. It may be at any height, since a
// ramp's errors repeat just as a periodic signal's do. A flat pattern is a run, so it counts once.
fn occurrences(readings: [F64], pattern: [F64], step: F64) -> Int {
  if pattern.all(reading => reading == pattern[0]) { return 1 }

  var count = 0
  for start in 0..=readings.size - pattern.size {
    if starts_with_shape(readings[start..], pattern, step) { count += 1 }
  }

  count
}

fn starts_with_shape(readings: [F64], pattern: [F64], step: F64) -> Bool {
  require pattern.size <= readings.size

  for n, wanted in pattern {
    if not (readings[n] - readings[0]).is_near(wanted - pattern[0], step / 2.0) { return false }
  }

  true
}

// Returns the standard deviation of white noise that would reach as high as errors of these sizes.
// Each shifted copy spans half of the record, so the worst half decides.
pub fn white_level(sizes: [F64]) -> F64 {
  require sizes.size > 0

  half = sizes.size / 2 + 1
  var energy = math.dot(sizes[..half], sizes[..half])
  var most = energy
  for n in half..sizes.size {
    energy += sizes[n].powi(2) - sizes[n - half].powi(2)
    most = max(most, energy)
  }

  (most / F64(half)).sqrt()
}

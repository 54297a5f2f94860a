// Decides how many poles stand above the noise. Each pole adds one singular value to the matrix of
// shifted copies, and white noise spreads over all of them.

import math

// Roughly the chance that one test takes noise for a pole.
const false_alarm_chance = 1e-4

// Samples that were stored in single precision, or printed to six digits, have errors that fade
// with the signal. Those make a slope of faint singular values, which isn't flat enough to measure
// as noise. So a value that's this faint beside the largest has to be followed by a drop that's
// this many times steeper than the slope beyond it.
const faint_below = 1e-5
const faint_drop = 20.0

// In a tilted record, white noise makes such a slope too, at any height. So every value has to be
// followed by a drop. This one was fitted to drawn signals: at 3, noise often got through.
const tilted_drop = 5.0

// A bound on the relative error of a sum of squares.
const energy_error = 1e-12

// Known noise is given as its standard deviation.
pub type Noise = known(F64) | unknown(Clues)

// What the samples show of their own rounding.
pub data Clues {
  // A standard deviation that the noise can't be under.
  at_least: F64 = 0.0,

  // The signal fades or swells, so errors that are relative to it would too.
  is_uneven: Bool = false,

  // The samples were multiplied by an exponential, so noise that was white no longer is.
  is_tilted: Bool = false,
}

// What's known of the matrix's singular values.
pub data Strengths {
  // This leaves out any sample that an unknown offset uses up.
  sample_count: Size,

  // The largest ones, from the top down.
  values: List<F64>,

  // The sum of the squares of all of them, including those that weren't worked out.
  energy: F64,

  // The size of the largest sample, before any offset was removed.
  largest_sample: F64 = 0.0,
} where values.size > 0

// Returns the most poles that the values support.
//
// This searches from the weak end, because several strong poles look like noise to each other.
pub fn Strengths.count_poles(self, noise: Noise) -> Size {
  // Each pole brings two unknowns: itself and its weight.
  claim 2 * result <= @sample_count
  claim result <= @values.size

  // The difference is lost in rounding if the noise is faint, and then the smallest value gives the
  // better bound.
  unseen_energy = min(
    @energy * (1.0 + energy_error) - math.dot(@values, @values),
    F64(@value_count() - @values.size) * @smallest().powi(2),
  )

  for last in reverse 0..min(@values.size, @sample_count / 2) {
    if noise is :unknown(clues) and @is_on_slope(last, clues) { continue }
    weaker = @values[last + 1..]
    weaker_energy = math.dot(weaker, weaker) + unseen_energy
    if @stands_out(@values[last], last + 1, weaker_energy, noise) { return last + 1 }
  }

  0
}

// Whether working out more values, up to `depth` in all, could show more poles. At best, each of
// them is as large as the smallest so far, and leaves that much less for the noise.
pub fn Strengths.could_hide_poles(self, noise: Noise, depth: Size) -> Bool {
  var weaker_energy = @energy * (1.0 - energy_error) - math.dot(@values, @values)
  for last in @values.size..min(depth, @sample_count / 2) {
    weaker_energy -= @smallest().powi(2)
    if @stands_out(@smallest(), last + 1, max(0.0, weaker_energy), noise) { return true }
  }

  false
}

fn Strengths.value_count(self) -> Size { (@sample_count + 1) / 2 }

fn Strengths.smallest(self) -> F64 { @values[@values.size - 1] }

// Whether a value could be part of the slope that uneven noise makes.
fn Strengths.is_on_slope(self, index: Size, clues: Clues) -> Bool {
  require index < @values.size

  value = @values[index]
  (next, beyond) = (@floored_value(index + 1), @floored_value(index + 3))
  if clues.is_tilted { return value / next < tilted_drop * next / beyond }
  clues.is_uneven and value < faint_below * @values[0] and value / next < faint_drop * next / beyond
}

// The slope is taken as flat past the last value, and under the rounding floor.
fn Strengths.floored_value(self, index: Size) -> F64 {
  max(@values.get(index) else @smallest(), @rounding_floor())
}

// Whether a value stands above the noise, if it's the weakest of `count` poles.
fn Strengths.stands_out(self, value: F64, count: Size, weaker_energy: F64, noise: Noise) -> Bool {
  value > @rounding_floor() and value * value > @noise_ceiling(count, weaker_energy, noise)
}

// Rounding grows along a record, as the angle that's given to a sine does. And an offset leaves
// its own rounding behind, which is a few of a float's steps in each sample.
fn Strengths.rounding_floor(self) -> F64 {
  of_tones = @values[0] * F64.epsilon() * (1000.0 + 4.0 * F64(@sample_count))
  max(of_tones, @largest_sample * F64.epsilon() * 2.0 * F64(@sample_count))
}

// Returns the squared singular value that noise alone is unlikely to reach.
fn Strengths.noise_ceiling(self, count: Size, weaker_energy: F64, noise: Noise) -> F64 {
  match noise {
    :known(deviation) => @known_ceiling(deviation)
    :unknown(clues) => max(@known_ceiling(clues.at_least), @estimated_ceiling(count, weaker_energy))
  }
}

fn Strengths.known_ceiling(self, deviation: F64) -> F64 {
  deviation * deviation * F64(@sample_count / 2 + 1) * @peak_to_mean(F64.infinity())
}

fn Strengths.estimated_ceiling(self, count: Size, weaker_energy: F64) -> F64 {
  // The weaker values are taken as the noise. If there are none, nothing tells it from the signal.
  weaker_count = @value_count() - count
  if weaker_count <= 0 { return F64.infinity() }
  weaker_energy / F64(weaker_count) * @peak_to_mean(F64(@sample_count - 2 * count))
}

// How far white noise's largest squared singular value can be above the mean of the others. That
// mean can be tiny by chance if few samples are left to measure it, so the last term grows as an F
// distribution's tail does. The constants were fitted to simulated noise, of 3 to 16,384 samples.
fn Strengths.peak_to_mean(self, spare_samples: F64) -> F64 {
  6.0 + F64(@sample_count).ln() / 2.0 + 3.0 * F64(false_alarm_chance).pow(-2.0 / spare_samples)
}

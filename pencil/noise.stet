// Decides how many poles stand above the noise. Each pole adds one singular value to the matrix of
// shifted copies, and white noise spreads over all of them.

import math

// Roughly the chance that one test takes noise for a pole.
const false_alarm_chance = 1e-4

// What's known of the matrix's singular values.
pub data Strengths {
  sample_count: Size,

  // The largest ones, from the top down.
  values: List<F64>,

  // The sum of the squares of the rest.
  unseen_energy: F64,
}

// `energy` is the sum of the squares of all the singular values, including the given ones.
pub fn Strengths.new(sample_count: Size, take values: List<F64>, energy: F64) -> Strengths {
  require values.size > 0

  // The difference is lost in rounding if the noise is faint, and then the smallest value that was
  // seen gives the better bound.
  by_difference = energy * (1.0 + 1e-12) - math.dot(values, values)
  by_smallest = F64((sample_count + 1) / 2 - values.size) * values[values.size - 1].powi(2)
  Strengths { sample_count, values, unseen_energy: min(by_difference, by_smallest) }
}

// Returns the most poles that the values support. `noise` is its standard deviation, if known.
//
// This searches from the weak end, because several strong poles look like noise to each other.
pub fn Strengths.count_poles(self, noise: F64?) -> Size {
  // Each pole brings two unknowns: itself and its weight.
  claim 2 * result <= @sample_count
  claim result <= @values.size

  for count in reverse 1..min(@values.size, @sample_count / 2) + 1 {
    if @stands_out(count, noise) { return count }
  }

  0
}

// Returns the count if the next values, up to `depth` in all, were as large as they could be. If
// that's no higher, there's no need to work them out.
pub fn Strengths.count_poles_at_most(self, noise: F64?, depth: Size) -> Size {
  require 0 < @values.size <= depth

  smallest = @values[@values.size - 1]
  var values = copy @values
  values.grow_to(depth, smallest)
  unseen_energy = max(0.0, @unseen_energy - F64(depth - @values.size) * smallest * smallest)
  Strengths { sample_count: @sample_count, values, unseen_energy }.count_poles(noise)
}

// Whether the weakest of this many poles stands above the noise.
fn Strengths.stands_out(self, count: Int, noise: F64?) -> Bool {
  require 1 <= count <= @values.size

  value = @values[count - 1]
  value > @rounding_floor() and value * value > @noise_ceiling(count, noise)
}

// Rounding grows along a record, as the angle that's given to a sine does.
fn Strengths.rounding_floor(self) -> F64 {
  require @values.size > 0

  @values[0] * F64.epsilon() * (1000.0 + 4.0 * F64(@sample_count))
}

// Returns the squared singular value that noise alone is unlikely to reach.
fn Strengths.noise_ceiling(self, count: Int, noise: F64?) -> F64 {
  require 1 <= count <= @values.size

  if noise is some(deviation) {
    return deviation * deviation * F64(@sample_count / 2 + 1) * @peak_to_mean(F64.infinity())
  }

  // The weaker values are taken as the noise. If there are none, nothing tells it from the signal.
  weaker = @values[count..]
  weaker_count = (@sample_count + 1) / 2 - count
  if weaker_count <= 0 { return F64.infinity() }
  mean = (math.dot(weaker, weaker) + @unseen_energy) / F64(weaker_count)
  mean * @peak_to_mean(F64(@sample_count - 2 * count))
}

// How far white noise's largest squared singular value can be above the mean of the others. That
// mean can be tiny by chance if few samples are left to measure it, so the last term grows as an F
// distribution's tail does. The constants were fitted to simulated noise, of 3 to 16,384 samples.
fn Strengths.peak_to_mean(self, spare_samples: F64) -> F64 {
  6.0 + F64(@sample_count).ln() / 2.0 + 3.0 * F64(false_alarm_chance).pow(-2.0 / spare_samples)
}

// Converts between the user's units and the solver's. The solver counts time in samples, and its
// samples are divided by a power of two.

part of tones

// A float's exponent is well inside this range.
type Exponent = Int where -1100 <= it <= 1100

// Samples and their baseline, divided by 2^exponent to bring the largest near 1. At their own
// scale, a square or a distance could overflow or underflow.
data Scaled<T: Scalar> { samples: List<T>, offset: Offset, exponent: Exponent }

fn Scaled.of(samples: [T], baseline: Baseline) -> Scaled<T> {
  (scaled, exponent) =
    normalize(samples, at_least: largest_part([baseline.given_level() else Complex(0.0)]))
  Scaled { samples: scaled, offset: baseline.offset(exponent), exponent }
}

// The baseline in samples that have been divided by 2^exponent.
fn Baseline.offset(self, exponent: Exponent) -> Offset {
  if self is :estimated { return :unknown(0.0) }
  if @given_level() is some(level) { :known(level.ldexp(-exponent)) } else { :absent }
}

// What's known of the samples' errors, once they're divided by 2^exponent.
fn precision_of<T: Scalar>(samples: [T], noise: F64?, exponent: Exponent) -> Precision {
  claim result.suits(samples.size)

  if noise is some(deviation) { return :given_noise(deviation.ldexp(-exponent)) }

  // Only the samples as they were passed have their digits. The search can't share this pass over
  // the strays, since a tiny one can vanish in scaling, and a tall one's height can overflow here.
  steps = digits.steps(strays.removed_from(samples)) else return :unknown
  :digits(steps.map(step => step.ldexp(-exponent)))
}

// Puts a level in the user's units. Its samples had been divided by 2^exponent.
fn baseline_of<T: Scalar>(level: Complex, exponent: Int) -> Complex fails Problem {
  baseline = T.from_complex(level.ldexp(exponent)).to_complex()
  if not baseline.is_finite() { fail :out_of_range }
  baseline
}

fn tones_of(components: [Component], interval: F64, exponent: Int) -> List<Tone> fails Problem {
  spec is_real = interval > 0.0 and components.all(one => one.mode.is_real())

  claim succeeds or fails :out_of_range
  claim if succeeds { result.size == components.size and has_no_repeats(result) }
  claim if succeeds and is_real {
    result.all(tone => tone.frequency >= 0.0)
      and result.count(tone => oscillates(tone, interval))
        <= components.count(one => one.mode.is_pair)
  }

  var tones = List<Tone>()
  for k, component in components {
    invariant if is_real {
      tones.all(tone => tone.frequency >= 0.0)
        and tones.count(tone => oscillates(tone, interval))
          <= components[..k].count(one => one.mode.is_pair)
    }

    tone = Tone.of(component, interval, exponent)

    // Repeated modes were split, so this takes an interval so long that the rates underflow.
    if tones.any(other => other.has_rates_of(tone)) { fail :out_of_range }
    tones.push(tone)
  }

  tones
}

fn Tone.has_rates_of(self, other: Tone) -> Bool {
  @frequency == other.frequency and @decay_rate == other.decay_rate
}

// Puts a component in the user's units. Its samples had been divided by 2^exponent.
fn Tone.of(component: Component, interval: F64, exponent: Int) -> Tone fails Problem {
  claim if succeeds and interval > 0.0 and component.mode.is_real() {
    result.frequency >= 0.0 and (component.mode.is_pair or not oscillates(result, interval))
  }

  frequency = component.mode.turn / tau / interval
  decay_rate = 0.0 - component.mode.growth / interval  // A plain minus would give -0 if steady.
  amplitude = (component.log_amplitude + F64(exponent) * F64(2).ln()).exp()
  phase = component.phase
  if not (frequency.is_finite() and decay_rate.is_finite()) { fail :out_of_range }
  if not (amplitude.is_finite() and phase.is_finite()) { fail :out_of_range }

  Tone { frequency, decay_rate, amplitude, phase, is_growing: decay_rate < 0.0 }
}

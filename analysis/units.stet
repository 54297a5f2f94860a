// Converts between the user's units and the solver's. The solver counts time in samples, and its
// samples are divided by a power of two.

part of tones

// Divides the samples by a power of two that suits a given baseline too, and returns its exponent.
fn normalize_with<T: Scalar>(samples: [T], baseline: Baseline) -> (List<T>, Int) {
  normalize(samples, at_least: largest_part([baseline.given_level() else Complex(0.0)]))
}

// The baseline in samples that have been divided by 2^exponent.
fn Baseline.offset(self, exponent: Int) -> Offset {
  require -1100 <= exponent <= 1100

  if self is :estimated { return :unknown(0.0) }
  if @given_level() is some(level) { :known(level.ldexp(-exponent)) } else { :absent }
}

// Puts a level in the user's units. Its samples had been divided by 2^exponent.
fn baseline_of<T: Scalar>(level: Complex, exponent: Int) -> Complex fails Problem {
  baseline = T.from_complex(level.ldexp(exponent)).to_complex()
  if not baseline.is_finite() { fail :out_of_range }
  baseline
}

fn tones_of(components: [Component], interval: F64, exponent: Int) -> List<Tone> fails Problem {
  spec is_real = interval > 0.0 and components.all(one => one.mode.is_real())

  claim succeeds or fails :out_of_range
  claim if succeeds { result.size == components.size and has_no_repeats(result) }
  claim if succeeds and is_real {
    result.all(tone => tone.frequency >= 0.0)
      and result.count(tone => oscillates(tone, interval))
        <= components.count(one => one.mode.is_pair)
  }

  var tones = List<Tone>()
  for k, component in components {
    invariant if is_real {
      tones.all(tone => tone.frequency >= 0.0)
        and tones.count(tone => oscillates(tone, interval))
          <= components[..k].count(one => one.mode.is_pair)
    }

    tone = Tone.of(component, interval, exponent)

    // Repeated modes were split, so this takes an interval so long that the rates underflow.
    if tones.any(other => other.has_rates_of(tone)) { fail :out_of_range }
    tones.push(tone)
  }

  tones
}

fn Tone.has_rates_of(self, other: Tone) -> Bool {
  @frequency == other.frequency and @decay_rate == other.decay_rate
}

// Puts a component in the user's units. Its samples had been divided by 2^exponent.
fn Tone.of(component: Component, interval: F64, exponent: Int) -> Tone fails Problem {
  claim if succeeds and interval > 0.0 and component.mode.is_real() {
    result.frequency >= 0.0 and (component.mode.is_pair or not oscillates(result, interval))
  }

  frequency = component.mode.turn / tau / interval
  decay_rate = 0.0 - component.mode.growth / interval  // A plain minus would give -0 if steady.
  amplitude = (component.log_amplitude + F64(exponent) * F64(2).ln()).exp()
  phase = component.phase
  if not (frequency.is_finite() and decay_rate.is_finite()) { fail :out_of_range }
  if not (amplitude.is_finite() and phase.is_finite()) { fail :out_of_range }

  Tone { frequency, decay_rate, amplitude, phase, is_growing: decay_rate < 0.0 }
}

// A program that uses the package. It records a struck beam with a noisy sensor, and finds the
// beam's modes of vibration.

import math { tau }
import random
import tones

const interval = 0.002  // In seconds.

// Two modes ring down, and a third is being driven unstable.
fn beam_at(time: F64) -> F64 {
  first = 3.0 * (-2.0 * time).exp() * (tau * 12.0 * time + 0.5).cos()
  second = (-6.0 * time).exp() * (tau * 75.0 * time - 1.0).cos()
  flutter = 0.1 * time.exp() * (tau * 40.0 * time + 2.0).cos()
  first + second + flutter
}

fn main() {
  var sensor = random.new(7)
  samples = List.filled_by(500, n => beam_at(F64(n) * interval) + 0.02 * sensor.normal())

  analysis = tones.analyze(samples, interval)

  Console.print("        Hz   decay/s amplitude     phase")
  for tone in analysis.tones {
    numbers = [tone.frequency, tone.decay_rate, tone.amplitude, tone.phase]
    row = numbers.map(number => number.to_fixed(2).pad_start(10)).join("")
    Console.print(if tone.is_growing { "{row}  growing" } else { row })
  }

  Console.print("Error in the fitted samples: {analysis.fit_error.to_fixed(3)}")
  if analysis.check is some(check) {
    (error, signal) = (check.error.to_fixed(3), check.signal.to_fixed(3))
    Console.print("Error in the {check.held_back} held back: {error}, in a signal of {signal}")
  }
}

// A quiet converter gives a stray count now and then, long after the signal has come to rest.

import tones { Baseline, Options, Tone, analyze }
import ./signals { Wave, real_samples }

const modes = [
  Wave { frequency: 100.0, decay_rate: 50.0, amplitude: 100.0 },
  Wave { frequency: 230.0, decay_rate: 50.0, amplitude: 100.0 },
]

fn is_close(tone: Tone, wave: Wave) -> Bool {
  tone.frequency.is_near(wave.frequency, 0.01 * wave.frequency)
    and tone.decay_rate.is_near(wave.decay_rate, 0.02 * wave.decay_rate)
    and tone.amplitude.is_near(wave.amplitude, 0.02 * wave.amplitude)
}

test "a stray count in a quiet tail costs no tone, whatever the baseline" {
  set_time_limit(120s)
  (level, baseline) =
    each((0.0, Baseline.absent), (512.0, Baseline.estimated), (512.0, Baseline.given(512.0)))
  var counts = real_samples(modes, 4000, 0.001).map(x => level + x.round())
  counts[2000] += 1.0

  found = analyze(counts, 0.001, Options { baseline }).tones
  expect found.size == 2 and modes.all(wave => found.any(tone => is_close(tone, wave)))
}

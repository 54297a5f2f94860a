// A quiet converter gives a stray count now and then, long after the signal has come to rest.

import tones { Baseline, Options, analyze }
import /test/signals { Wave, are_close, real_samples }

const modes = [
  Wave { frequency: 100.0, decay_rate: 50.0, amplitude: 100.0 },
  Wave { frequency: 230.0, decay_rate: 50.0, amplitude: 100.0 },
]

test "a stray count in a quiet tail costs no tone, whatever the baseline" {
  set_time_limit(120s)
  (level, baseline) =
    each((0.0, Baseline.absent), (512.0, Baseline.estimated), (512.0, Baseline.given(512.0)))
  var counts = real_samples(modes, 4000, 0.001).map(x => level + x.round())
  counts[2000] += 1.0

  expect are_close(analyze(counts, 0.001, Options { baseline }).tones, modes)
}

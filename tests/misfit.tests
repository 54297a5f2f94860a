// Records that aren't a few tones. Matching them can take more cancellation than a float can hold.

import tones { Baseline, Options, analyze }
import ./signals { Wave, are_near, real_samples }

const decay = Wave { decay_rate: 0.1 }

fn late_start() -> List<F64> { List.filled(37, 0.0) + real_samples([decay], 163, 1.0) }

test "a late start is fitted no worse than by an empty list" {
  (level, baseline, most) = each(
    (0.0, Baseline.absent, 0.17507),
    (0.0, Baseline.estimated, 0.16505),
    (21.0, Baseline.given(21.0), 0.17507),
  )
  expect analyze(late_start().map(x => x + level), 1.0, Options { baseline }).fit_error <= most
}

test "a spike is fitted no worse than by an empty list" {
  var samples = real_samples([Wave { ..decay, amplitude: 0.001 }], 60, 1.0)
  samples[29] += 1.0
  expect analyze(samples, 1.0).fit_error <= 0.13610
}

test "a late start is one tone from its strike" {
  analysis = analyze(late_start(), 1.0, Options { start_at_strike: true })
  expect analysis.start == 37 and are_near(analysis.tones, [decay], 1e-9)
}

test "huge tones that cancel are kept if they do fit" {
  (slope, decay_rate) = each((1.0, 0.1), (1.0 / 7.0, 0.0))
  samples = List.filled_by(100, n => (1.0 + slope * F64(n)) * (-decay_rate * F64(n)).exp())
  analysis = analyze(samples, 1.0)
  expect analysis.fit_error < 1e-6 and analysis.check is some(check) and check.error < 1e-6
}

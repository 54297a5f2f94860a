// Readings that come to rest on a baseline which lies between two of their steps.

import tones { Complex, Options, analyze, analyze_complex }
import /test/signals { Wave, are_near, real_samples, with_noise, written_to }

test "a given baseline that reads as the samples do isn't wrong" {
  readings = List.filled(20, 0.333)
  expect analyze(readings, 1.0, Options { baseline: :given(1.0 / 3.0) }).tones.is_empty()

  imaginary = readings.map(x => Complex { re: 0.0, im: x })
  options = Options { baseline: :given_complex(Complex { re: 0.0, im: 1.0 / 3.0 }) }
  expect analyze_complex(imaginary, 1.0, options).tones.is_empty()

  // This one would read as 0.332.
  found = analyze(readings, 1.0, Options { baseline: :given(0.3324) }).tones
  expect are_near(found, [Wave { amplitude: 0.0006 }], 1e-9)
}

test "the rounding of a given baseline isn't a tone, however long the readings rest on it" {
  wave = Wave { decay_rate: 1.0, amplitude: 5.0 }
  readings = real_samples([wave], each(60, 300), 0.5).map(x => written_to(x + 1.0 / 3.0, 3))
  analysis = analyze(readings, 0.5, Options { baseline: :given(1.0 / 3.0), max_poles: each(1, 64) })
  expect are_near(analysis.tones, [wave], 0.005) and not analysis.has_more
}

test "a thermometer that rests on a whole degree shows one tone, unless it's said to be exact" {
  wave = Wave { decay_rate: 0.2, amplitude: 40.0 }
  readings = real_samples([wave], 300, 1.0).map(x => (x + 21.4).round())
  expect are_near(analyze(readings, 1.0, Options { baseline: :given(21.4) }).tones, [wave], 0.02)

  exact = analyze(List.filled(20, 121.0), 1.0, Options { baseline: :given(120.6), noise: 0.0 })
  expect are_near(exact.tones, [Wave { amplitude: 0.4 }], 1e-9)
}

test "noise of a step lets the readings show that a baseline is wrong by less than half of one" {
  readings = with_noise(List.filled(600, 21.0), 0.1, 1).map(x => x.round_to(1))
  found = analyze(readings, 1.0, Options { baseline: :given(20.96) }).tones
  expect found.size == 1 and found[0].value_at(300.0).is_near(0.04, 0.015)
}

test "a spike isn't taken for a step that would excuse a wrong baseline" {
  found = analyze([4.0] + List.filled(40, 1.0), 1.0, Options { baseline: :given(0.25) }).tones
  expect found.size == 2 and are_near(found[..1], [Wave { amplitude: 0.75 }], 1e-9)
}

// The ringing's readings average out at the true level, and the later ones are half a step from it.
test "ringing that ends on an estimated baseline, midway between two steps, is one tone" {
  wave = Wave { frequency: 0.1059, decay_rate: each(0.07, 0.1), amplitude: 165.0 }
  level = each(20.47, 20.53)
  readings = real_samples([wave], 250, 1.0).map(x => (x + level).round())
  expect are_near(analyze(readings, 1.0, Options { baseline: :estimated }).tones, [wave], 0.005)
}

// Which problem a call fails with, and how each one reads.

import tones { Complex, Options, Problem, analyze, analyze_complex }

fn expect_problem(wanted: Problem, samples: [F64], interval: F64, options: Options) {
  is_real = each(true, false)
  _ = (if is_real {
    analyze(samples, interval, options)
  } else {
    analyze_complex(samples.map(x => Complex(x)), interval, options)
  }) catch problem {
    expect problem == wanted
    return
  }

  panic("the call should fail with: {wanted}")
}

test "a request with several faults is refused for each in turn, as they're mended" {
  samples = [1.0, F64.nan(), 3.0]
  var options = Options { noise: -1.0, baseline: :given(F64.nan()), held_back: 4 }
  expect_problem(:bad_interval, samples, 0.0, options)
  expect_problem(:bad_noise, samples, 1.0, options)
  options.noise = 1.0
  expect_problem(:bad_baseline, samples, 1.0, options)
  options.baseline = :given(0.0)
  expect_problem(:bad_sample(1), samples, 1.0, options)
  expect_problem(:too_many_held_back, [1.0, 2.0, 3.0], 1.0, options)
}

test "each problem says what's wrong" {
  expect "{Problem.bad_interval}" == "the interval has to be finite and above 0"
  expect "{Problem.bad_noise}" == "the noise level has to be finite and not negative"
  expect "{Problem.too_many_held_back}" == "more samples are to be held back than there are"
  expect "{Problem.out_of_range}" == "a tone's numbers don't fit in a float: use other units"
  expect "{Problem.no_convergence}" == "the solver didn't converge"
}

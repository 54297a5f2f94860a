# tones

Breaks an evenly sampled signal into a few decaying or growing oscillations, by the matrix pencil
method, and decides how many the data supports. It suits a struck beam, a ringing circuit or a
cooling object.

Add it to your program with `stet add PATH/TO/THIS/FOLDER signal/tones`, and then:

```stet
import math { tau }
import signal/tones

fn main() {
  interval = 0.01  // In seconds.
  samples = List.filled_by(100, n => {
    time = F64(n) * interval
    2.0 * (-3.0 * time).exp() * (tau * 8.0 * time + 0.5).cos()
  })

  analysis = tones.analyze(samples, interval)
  for tone in analysis.tones {
    // This prints "8.00 Hz, fading at 3.00 per second".
    Console.print("{tone.frequency.to_fixed(2)} Hz, fading at {tone.decay_rate.to_fixed(2)} per second")
    if tone.is_growing { Console.print("It's growing!") }
  }

  if analysis.check is some(check) {
    Console.print("The last {check.held_back} samples were predicted to {check.error.to_fixed(6)}")
  }
}
```

demo/main.stet is a longer example, with noise and a growing tone.

## What you get

With `t` counted from the sample at `start`, in the interval's unit, each tone is

    amplitude * exp(-decay_rate * t) * cos(2 * pi * frequency * t + phase)

The phase is in radians. A plain exponential has frequency 0, and phase pi if it's negative.
`analyze_complex` takes samples of `tones.Complex { re, im }`. Its tones have `exp(i * x)` in place
of `cos(x)`, and their frequencies may be negative.

| In an `Analysis` | |
|-|-|
| `tones` | From the strongest down. `is_growing` flags each one whose decay rate is negative. |
| `baseline` | The steady level under the tones, as a `Complex` whose `im` is 0 for real samples. It's none unless you ask for one. |
| `fit_error` | What the baseline and the tones leave unexplained in the fitted samples, as a root mean square. |
| `check` | The same `error` for the samples that were held back, beside the size of the `signal` there, measured from the baseline or else from 0. It's none if none were. |
| `has_more` | `max_poles` cut the list short. |
| `start` | The index of the sample that time is counted from. It's 0 unless you ask to start at the strike. |
| `value_at(t)`, `complex_value_at(t)` | The sum of the baseline and the tones at any time. A `Tone` has these too. |

If the tones are right, `fit_error` is about your noise level and `check.error` is near it. But small
errors don't prove them right: see "False and missing tones" below.

Unless `has_more` is true, the tones never fit the fitted samples worse than an empty list would,
which with an estimated baseline means their mean. If they would, those that cancel are left out, or
all of them. An empty list with a large `fit_error` means that the samples are noise, are too few, or
aren't a few tones.

A third argument sets options, as in `tones.Options { noise: 0.05, held_back: 20 }`.

| Option | Default | |
|-|-|-|
| `held_back` | A tenth, rounded up | How many of the last samples to keep for the check. |
| `noise` | Estimated | The noise's standard deviation. Give 0 for exact data. For complex samples it covers both parts, so it's 1.41 times that of each. |
| `max_poles` | 64 | The most poles to report. A real oscillation takes two, and any other tone one. |
| `baseline` | `:absent` | Or `:estimated`, `:given(level)` or `:given_complex(level)`. See below. |
| `start_at_strike` | `false` | Skips the samples before the strike. See below. |

A call fails with a `tones.Problem` if a sample isn't finite, the interval or an option makes no
sense, a tone's numbers or an estimated baseline don't fit in a float, or the solver doesn't converge.
An amplitude that's too small for a float is given as 0.

## Signals that settle on a baseline

A cooling object settles at the room's temperature. By default that level comes back as a tone, with
a rate of its own, and in noise that spoils both. Ask for a baseline, which is perfectly steady:

```stet
import signal/tones

fn main() {
  interval = 30.0  // In seconds.
  readings = List.filled_by(60, n => (21.0 + 65.0 * (-F64(n) * interval / 900.0).exp()).round_to(1))

  analysis = tones.analyze(readings, interval, tones.Options { baseline: :estimated })
  if analysis.baseline is some(room) and analysis.tones.first() is some(cooling) {
    // This prints "It settles at 21.0 degrees, with a time constant of 15.0 minutes".
    (degrees, minutes) = (room.re.to_fixed(1), (1.0 / cooling.decay_rate / 60.0).to_fixed(1))
    Console.print("It settles at {degrees} degrees, with a time constant of {minutes} minutes")
  }
}
```

The baseline isn't a tone. It's never listed or flagged, takes none of `max_poles`, and is the same
whichever tones that limit drops. The held-back samples have no say in it.

**An estimated baseline** is found together with the tones, even if the record ends long before it
settles, and is reported even if it's under the noise. It uses up one fitted sample, so n of them
give at most (n - 1) / 2 poles, and none give no baseline. Adding an amount to every sample moves
only the baseline, apart from rounding. That includes how the readings' digits are judged, if the
amount changes them.

**A given baseline,** as in `:given(21.0)`, comes back exactly, and gives a more exact rate. Give it
and don't subtract it yourself, which hides the readings' digits. If it's wrong, the difference is an
ordinary tone, unless the samples are all zeros, or the readings rest on it to within their rounding,
as 0.333 does on 1/3. One that isn't finite, or that has an imaginary part where the samples are
real, is refused as `bad_baseline`.

**A ramp, or the very start of a slow decay, can't tell where it will settle.** There the estimated
baseline and a tone may be huge and cancel, and the tone may be flagged as growing, so use only
`value_at`. If `max_poles` drops such a tone, the baseline stays huge, and so are the errors.

## Starting at the strike

A recorder keeps some quiet samples from before its trigger, and those can turn a few tones into
dozens. `tones.Options { start_at_strike: true }` skips them, in real or complex samples.

The strike is the sample that's farthest from the resting level, and the earliest if several tie.
That level is the given baseline, the samples' mean if the baseline is estimated, or else 0. The
held-back samples have no say in the strike or the mean, so a strike among them is missed, and shows
in `check.error`.

`start` is the strike's index in the samples that you passed. You get what you'd get by cutting the
record there and holding back as many samples. So amplitudes, phases and `value_at` count time from
the strike, and the skipped samples count in neither error. By default a tenth of all that you passed
is still held back, and a skipped sample that isn't finite is still refused, with its index as you
passed it.

**The option suits a signal that's struck once and fades.** A larger glitch, a harder second strike
or a step to a new level can mislead it. In those cases and these, cut the record yourself:

- It loses a mode that fades before a late peak, as when close modes beat.
- It skips most of a growing signal, and can take a stray count for a strike.
- With an estimated baseline, it can start in the quiet samples if the record ends before settling.
  Giving the baseline mends that too.

## Getting good answers

- Each pole needs two fitted samples. Estimating the noise needs one more, and so does estimating a
  baseline. Noisy data needs several more.
- Noise is taken to be white, apart from rounding. Drift or hum will come back as extra tones, unless
  you set `noise` above it.
- Noise that has been through a recorder's anti-alias filter isn't white, so it needs `noise` too.
  With the top fifth of the noise's band filtered out, one tone in 128 samples came back as 27.
- Start the record at the strike, or set `start_at_strike` if the signal is struck once and fades.
  End it soon after the ringing has sunk into the noise. A long tail of noise can hide a short tone.
- In noise, a steady tone's decay rate lands a little to either side of 0, so look at its size as
  well as at `is_growing`.
- `max_poles` drops the weakest tones, and leaves the rest as they were, unless they cancel as a
  ramp's do. Close modes can cancel too, so it can change the amplitude of one whose partner it
  drops. To avoid that, raise the limit and cut the list yourself.
- The search looks only 8 poles past `max_poles`, or past 64 if that's more. Any beyond those
  distort the rest, badly so if they're of like strength, and a short record of them can pass for
  noise, with `has_more` false. If `has_more` is true at 64 or over, raise `max_poles`.
- Raise `max_poles` only as far as you need. Once it's about a fifth of the sample count, a noisy
  record is searched to that depth: 2,000 samples take 5 s at a limit of 1,000, and 3 ms at 64.
- Critical damping or a ramp isn't a sum of distinct tones. It's matched by nearly equal ones with
  huge amplitudes that cancel, so use their rates and `value_at`, and not their amplitudes.

With a few tones, 10,000 samples take about 0.05 s, and a million take 8 s and 190 MB. Using all 64
poles takes about ten times as long, even if they're false ones. A million rounded readings take 8 to
15 s and up to 260 MB. A baseline adds up to a third to the time.

## False and missing tones

- A few false tones, some flagged as growing, can come from short rounded records that fade into
  faint noise, and from ringing that settles between two steps. Set `noise` to the coarsest step, and
  for the ringing, estimate the baseline too.
- An exact signal that settles can get a minute false tone. Give `noise: 0`.
- Each of these can give many false tones, while both errors stay small:

  | Cause | Remedy |
  |-|-|
  | Readings of two digits | Set `noise` to the coarsest step. |
  | Noise that's a share of the reading | Set `noise` to that of the largest reading. |
  | Padding with zeros | Leave the padding off, or give `noise`. |
  | One bad sample | Mend it, or set `noise` to about a tenth of its error. |

- A clean clipped wave can lose its harmonics unless `noise` is given.

## Rounded readings

**Samples count as rounded if the longest of them has 3 to 12 significant digits.** Each is then
taken as rounded to that many, but to no finer a decimal place than any of them uses. So in 5.00,
4.52 and 0.000251 the steps are 0.01, 0.01 and 0.000001, and in 901, 37 and 2 they're all 1. Only the
fitted samples are looked at, and both parts of complex ones. Stray digits past the 14th, as in
4.5200000000000005, are ignored.

What that rounding could make is left out, apart from the cases above. A tone that stands clear of it
is reported, even if only at the record's quiet end, where the steps are finer. If there's noise,
such a tone should be 13 times as high at that end. It can still be lost in a record of under 200
samples, or one whose loud tones last past the middle.

- Exact short decimals, such as whole numbers in the hundreds, look the same, and may lose a faint
  tone. `noise: 0` turns the rule off, as does any other `noise`.
- Pass the readings as they were written. Multiplying by a calibration factor, subtracting a mean or
  storing them in single precision hides their digits. About 1 record in 100 of single precision then
  gets a false tone, some 10^-8 of the strongest, and a wave that repeats exactly gets its harmonics.

### Counts, and other readings with a fixed step

Unless you give `noise`, a converter's or a sensor's own step is seen only where three or more
readings in a row are equal. Readings that have no such run, and little noise, can give false tones,
more so in a long record. Set `noise` to one step for those. A `noise` of under a quarter of a step
says that the readings weren't rounded to it.

Readings can't settle whether a tone under a step is the signal's or their rounding's, so the rule is
that **the list ends where rounding the stronger tones accounts for the next one.** It does so if
they match every reading to three quarters of a step, in readings that repeat in runs or cycles. It
also does if rounding them would make most of that tone, in noise of under 0.4 of a step. The limit
is that a true tone can be lost, whether or not you give `noise`, if it's under a step high, or under
about two steps and brief. Noise of a step in the signal makes the rounding white, and then a long
record shows tones that are far smaller.

**A few stray counts in a quiet stretch don't cost you a tone that's many steps high.** Unless you
give `noise`, up to ten are set aside in finding the frequencies and decay rates. They have to be
beside 16 or more equal readings, and no taller than a quarter of the signal. They still count in the
amplitudes, the baseline and the errors. Any others count as noise, or as bad samples.

### Meters that change range within a decade

**The rule doesn't cover these, and their readings often give false tones.** A 1,999-count meter
shows 1.999 and then 2.00. The rule takes both to have four digits, so from 2 to 10 it expects a tenth
of the real rounding. Nearly half of drawn records then get a false tone, and 5 exp(-t), read 100
times 0.1 s apart, comes back as five. Meters of 4,000 or 6,000 counts change range in the same way.

Round every reading to the meter's shorter count of digits, which here is three, before you pass it:

```stet
fn to_three_digits(reading: F64) -> F64 {
  if reading == 0.0 { return 0.0 }
  step = F64(10).pow(reading.abs().log10().floor() - 2.0)
  (reading / step).round() * step
}
```

Or set `noise` to the coarsest step in the record, such as 0.01, or to the real noise if that's
more. That also hides any faint tone that only the finer ranges show.

## What's proved

The proofs cover an answer's form. That its tones are the ones in your signal, and that none is
missing, is only tested.

Of both `analyze` and `analyze_complex`, for every input:

- No call panics, and every analysis ends. Running out of memory isn't covered.
- Bad input is refused. Which problem and index you're given is only tested.
- Good input can fail only as `out_of_range` or `no_convergence`. That those are rare is only tested.
- A signal of all zeros gives an empty list, whatever the baseline.
- The tones and an estimated baseline never have more unknowns than the fitted samples can determine:
  each pole takes two samples, and that baseline takes one.
- The tones never take more poles than `max_poles`.
- There's no baseline by default, and a given one comes back exactly. Real samples never get one with
  an imaginary part.
- If you ask for an estimated baseline, the answer has one unless no sample was fitted. If the samples
  are all equal, it's their value, and there are no tones.
- A tone is flagged as growing exactly when its reported decay rate is negative.
- The held-back samples have no say in the start, the baseline, the tones or `has_more`. As many are
  held back as you asked for, or else a tenth of all that you passed, rounded up.
- `start` is 0 unless `start_at_strike` is set, and never skips all of the samples that could be
  fitted. That it's the strike is only tested.
- Starting at the strike gives exactly the baseline, tones, `has_more` and errors that you'd get by
  cutting the record at `start` yourself, and holding back as many samples.

A real oscillation should come back as one tone, and never as two mirror images. Part of that is
proved: real samples never give a negative frequency, and the step that pairs mirror images neither
loses a pole nor uses one twice. That an oscillation isn't listed again at slightly different rates
is only tested, and rounded readings do sometimes give such a repeat.

## What's checked on every call

A tone's numbers and an estimated baseline are finite, and no two tones have both the same frequency
and the same decay rate. A call that would break either rule fails as `out_of_range`. It's proved
that no answer gets past these checks.

The tones' `fit_error` is compared with an empty list's, and it's proved that no answer has a larger
one, unless `has_more` is true. That both errors are worked out rightly, and that the empty list's
estimated baseline is the mean, is only tested.

## What's only tested

All the numerical work: that the solver converges, that the tones are the signal's own, that a
tone's poles give the right frequency and decay rate, and that the count, the order, `has_more` and
the errors are right. So are the effect of `noise`, which tones `max_poles` keeps, and `value_at`.
The tests use signals made from the formula above, and compare the fast linear algebra with plain
versions. White noise alone gives a tone in about 1 record of 1,000. Of lone tones that are found
near the edge of the noise, at most 1 in 200 is an oscillation that comes back as a plain
exponential, or the other way around.

Telling rounding from tones is only tested too. Of drawn records with one to three tones, 40 to 1,000
samples and 3 to 10 digits, at most 1 in 100 gets a false tone, and at most 1 in 100 loses a tone
that's five steps high in a tenth of the samples, and in 12 or more. The same holds for a meter
that changes range at a leading 2, once its readings are rounded to the shorter count. Those records
with faint tones have no noise. With noise, it holds for 200 to 1,000 samples of 3 to 6 digits, if
the loud tones are gone by the middle, and the quiet end shows the faint one at 13 times the noise.

Each mistake is as rare in drawn fixed-step readings that settle: up to 4,000 samples of ringing
around 0, or of a short tone on a slow exponential, and up to 1,000 of a converter's counts that are
written to 3 to 8 digits. Ringing that settles between two steps does worse: at 4,000 samples, up to
1 record in 6 gets a false tone.

Drawn records also test that up to six stray counts cost no tone, that up to 70,000 counts give just
their own tones with `noise` at a step, and that rounding a long record at most triples its time.

An estimated baseline's value is only tested, unless the samples are equal. So is it that adding an
amount moves only the baseline, and that `max_poles` doesn't move it. For one decay in white noise,
in records of 20 to 400 samples and 0.05 to 40 time constants, the level and the rate scatter at most
1.5 times as much as a plain least-squares fit's, and usually 1.1 to 1.2 times. Where noise all but
hides the curve's bend, both give a wild level now and then, and this one's can be wilder. Of drawn
exact or rounded records that settle on a given or estimated baseline, with one or two tones, 60
to 1,000 samples and up to 30 time constants, at most 1 in 100 gets a false tone or loses one.

That `start` is the strike is only tested, against exact arithmetic on short records with many ties.
Of 100 noisy records of a beam, each with 200 quiet samples first, at least 97 give the strike and
exactly its three modes.

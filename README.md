# tones

This package breaks an evenly sampled signal into a few decaying or growing oscillations, which it
calls tones. It uses the matrix pencil method, and decides for itself how many tones the data
supports. It suits a struck beam, a ringing circuit or a cooling object.

## Finding the tones in a signal

Add the package to your program with `stet add PATH/TO/THIS/FOLDER signal/tones`. Then pass your
samples, and the interval between them, to `analyze`:

```stet
import math { tau }
import signal/tones

fn main() {
  interval = 0.01  // In seconds.
  samples = List.filled_by(100, n => {
    time = F64(n) * interval
    2.0 * (-3.0 * time).exp() * (tau * 8.0 * time + 0.5).cos()
  })

  analysis = tones.analyze(samples, interval)
  for tone in analysis.tones {
    // This prints "8.00 Hz, fading at 3.00 per second".
    Console.print("{tone.frequency.to_fixed(2)} Hz, fading at {tone.decay_rate.to_fixed(2)} per second")
    if tone.is_growing { Console.print("It's growing!") }
  }

  if analysis.check is some(check) {
    Console.print("The last {check.held_back} samples were predicted to {check.error.to_fixed(6)}")
  }
}
```

For a longer example, with noise and a growing tone, run `stet run demo/main.stet` in this folder.

With `t` counted from the sample at `start`, in the interval's unit, each tone is

    amplitude * exp(-decay_rate * t) * cos(2 * pi * frequency * t + phase)

The phase is in radians. A plain exponential has frequency 0, and phase pi if it's negative.
`analyze_complex` takes samples of `tones.Complex { re, im }`. Its tones have `exp(i * x)` in place
of `cos(x)`, and their frequencies may be negative.

| In the answer | What it holds |
|-|-|
| `tones` | They run from the strongest down. `is_growing` flags each one whose decay rate is negative. |
| `fit_error` | This is the root mean square of what's left unexplained in the fitted samples. |
| `check` | This has the same `error` for the held-back samples, and the size of the `signal` there, from the baseline or else from 0. It's none if none were held back. |
| `baseline` | This is the steady level under the tones, as a `Complex`, if you ask for one. |
| `has_more` | This is true if `max_poles` cut the list short. |
| `start` | This is the index of the first fitted sample. |
| `value_at(t)`, `complex_value_at(t)` | These sum the baseline and the tones at any time. A `Tone` has them too. |

If the tones are right, `fit_error` is about the size of your noise, and `check.error` is near it.
**Small errors don't prove the tones right,** so read "When to set `noise`" below. An empty list
with a large `fit_error` means that the samples are noise, are too few, or aren't a few tones.

A third argument sets options, as in `tones.Options { noise: 0.05, held_back: 20 }`.

| Option | Default | What it does |
|-|-|-|
| `held_back` | A tenth, rounded up | It keeps this many of the last samples for the check. |
| `noise` | Estimated | It gives the noise's standard deviation. |
| `baseline` | `:absent` | It can be `:estimated`, `:given(level)` or `:given_complex(level)`. |
| `start_at_strike` | `false` | It skips the samples before the strike. |
| `max_poles` | 64 | It limits the list. A real oscillation takes two poles, and any other tone one. |

A call fails with a `tones.Problem` if a sample isn't finite, or if the interval or an option makes
no sense. Rarely, it fails as `no_convergence`, or as `out_of_range` if a tone or an estimated
baseline doesn't fit in a float. Too few samples or a poor check never fail it, and an amplitude
that's too small for a float is given as 0.

## Getting good answers

- Start the record at the strike, and end it soon after the ringing has sunk into the noise. A long
  tail of noise can hide a short tone.
- Pass readings as they were written. Calibrating them, subtracting a level or storing them in
  single precision hides their digits, so their rounding can come back as a faint tone, or as the
  harmonics of a wave that repeats exactly.
- Each pole needs two fitted samples. Estimating the noise needs one more, and so does estimating a
  baseline. Noisy data needs several more.
- In noise, a steady tone's decay rate lands a little to either side of 0, so look at its size as
  well as at `is_growing`.
- Critical damping or a ramp is matched by nearly equal tones with huge amplitudes that cancel. Use
  their rates and `value_at`, and not their amplitudes.

With a few tones, 10,000 samples take about 0.05 s. A million take 8 s and 190 MB, or up to 15 s and
260 MB if they're rounded. A baseline adds up to a third to the time, and 64 poles take about ten
times as long, even if they're false ones.

## When to set `noise`

By default the noise is estimated, and is taken to be white apart from rounding. In these cases that
goes wrong, often while both errors stay small:

| Your samples | What can happen | What to do |
|-|-|-|
| They're exact. | A signal that settles gets a minute false tone. Short decimals, such as whole numbers in the hundreds, look rounded and lose a faint one. | Set `noise` to 0. |
| They have drift or hum. | It comes back as extra tones. | Set `noise` above it. |
| They went through an anti-alias filter. | One tone comes back as dozens. | Give `noise`. |
| Their noise is a share of the reading. | You get many false tones. | Set `noise` to that of the largest reading. |
| They're padded with zeros. | You get many false tones. | Leave the padding off, or give `noise`. |
| One of them is bad. | You get many false tones. | Mend it, or set `noise` to about a tenth of its error. |
| They're a clean clipped wave. | It loses its harmonics. | Give `noise`. |
| They have only two digits. | You get many false tones. | Set `noise` to the coarsest step. |
| They're a short rounded record that fades into faint noise. | You get a few false tones, some flagged as growing. | Set `noise` to the coarsest step. |
| They ring, and settle between two steps. | Up to 1 record in 6 gets false tones, some flagged as growing. | Set `noise` to the coarsest step, and estimate the baseline. |
| They're counts with little noise, and never three equal in a row. | You get false tones, more so in a long record. | Set `noise` to one step. |
| Their meter changes range within a decade. | Nearly half of records get false tones. | Round them as "Rounded readings" shows. Or set `noise` to the coarsest step, or to the real noise if that's more, which hides any tone that only the finer ranges show. |

For complex samples, `noise` covers both parts, so it's 1.41 times that of each.

Giving `noise` turns off the digits rule and the setting aside of stray counts, which "Rounded
readings" describes. The fixed-step rule stays on, unless `noise` is under a quarter of a step.

## Signals that settle on a baseline

A cooling object settles at the room's temperature. By default that level comes back as a tone, with
a rate of its own, and in noise that spoils both. Ask for a baseline, which is perfectly steady:

```stet
import signal/tones

fn main() {
  interval = 30.0  // In seconds.
  readings = List.filled_by(60, n => (21.0 + 65.0 * (-F64(n) * interval / 900.0).exp()).round_to(1))

  analysis = tones.analyze(readings, interval, tones.Options { baseline: :estimated })
  if analysis.baseline is some(room) and analysis.tones.first() is some(cooling) {
    // This prints "It settles at 21.0 degrees, with a time constant of 15.0 minutes".
    (degrees, minutes) = (room.re.to_fixed(1), (1.0 / cooling.decay_rate / 60.0).to_fixed(1))
    Console.print("It settles at {degrees} degrees, with a time constant of {minutes} minutes")
  }
}
```

The baseline isn't a tone, so it's never listed and takes none of `max_poles`. An estimated one is
found even if the record ends long before it settles, and is reported even if it's under the noise.
Adding an amount to every sample moves only the baseline, apart from rounding and any change to the
readings' digits.

If you know the level, give it, as in `:given(21.0)`, and the rates will be more exact. If it's
wrong, the difference is an ordinary tone, unless the samples are all zeros, or the readings rest on
it to within their rounding, as 0.333 does on 1/3. A level that isn't finite, or that has an
imaginary part where the samples are real, is refused as `bad_baseline`.

**A ramp, or the very start of a slow decay, can't tell where it will settle.** There the estimated
baseline and a tone may be huge and cancel, and the tone may be flagged as growing, so use only
`value_at`. If `max_poles` drops such a tone, the baseline stays huge, and so are the errors. The
level can also be wild where noise all but hides a curve's bend.

## Starting at the strike

A recorder keeps some quiet samples from before its trigger, and those can turn a few tones into
dozens. Setting `start_at_strike` skips them. The strike is the first sample that's farthest from
the given baseline, from the mean if the baseline is estimated, or else from 0. Amplitudes, phases
and `value_at` then count time from the strike, and the skipped samples count in neither error.

**The option suits a signal that's struck once and fades.** In these cases, cut the record yourself:

- A larger glitch, a harder second strike, a step to a new level or a stray count can mislead it.
- It loses a mode that fades before a late peak, as when close modes beat.
- It skips most of a growing signal.
- It misses a strike among the held-back samples, which then shows in `check.error`.
- With an estimated baseline, it can start in the quiet samples if the record ends before settling.
  Giving the baseline mends that too.

## Limiting the number of tones

- `max_poles` drops the weakest tones, and leaves the rest as they were, unless they cancel as a
  ramp's do. Close modes can cancel too, so it can change the amplitude of one whose partner it
  drops. To avoid that, raise the limit and cut the list yourself.
- The search looks only 8 poles past `max_poles`, or past 64 if that's more. Any beyond those
  distort the rest, badly so if they're of like strength, and a short record of them can pass for
  noise, with `has_more` false. If `has_more` is true at 64 or over, raise `max_poles`.
- Raise it only as far as you need. Once it's about a fifth of the sample count, a noisy record is
  slow: 2,000 samples take 5 s at a limit of 1,000, and 3 ms at 64.

## Rounded readings

Two rules keep rounding from being reported as tones.

**The digits rule** takes the fitted samples as rounded if the longest has 3 to 12 significant
digits. Each then has that many, but no finer a decimal place than any of them uses. So in 5.00,
4.52 and 0.000251 the steps are 0.01, 0.01 and 0.000001, and in 901, 37 and 2 they're all 1. What
that rounding could make is left out. A tone that stands clear of it is reported, even if only at
the record's quiet end, where it should be 13 times as high as any noise. It can still be lost in a
record of under 200 samples, or one whose loud tones last past the middle.

The digits rule misjudges a meter that changes range within a decade, as those of 1,999, 4,000 or
6,000 counts do. The first shows 1.999 and then 2.00, and the rule takes both to have four digits.
So round every reading to the meter's shorter count of digits, which here is three:

```stet
fn to_three_digits(reading: F64) -> F64 {
  if reading == 0.0 { return 0.0 }
  step = F64(10).pow(reading.abs().log10().floor() - 2.0)
  (reading / step).round() * step
}
```

**The fixed-step rule** is for a converter's counts, and other readings with one step. By default it
sees that step only where three or more readings in a row are equal. It ends the list where rounding
the stronger tones accounts for the next one. So a true tone can be lost if it's under a step high,
or under about two steps and brief. Noise of a step in the signal makes the rounding white, and then
a long record shows tones that are far smaller.

Up to ten stray counts in a quiet stretch are set aside in finding the frequencies and decay rates,
so they don't cost you a tone that's many steps high. They have to be beside 16 or more equal
readings, and no taller than a quarter of the signal. They still count in the amplitudes, the
baseline and the errors. Any others count as noise, or as bad samples.

## What's proved

The proofs cover an answer's form, and not that its tones are the ones in your signal. These hold of
both `analyze` and `analyze_complex`, for every input:

- No call panics, and every analysis ends. Running out of memory isn't covered.
- Bad input is refused, and good input can fail only as `out_of_range` or `no_convergence`.
- A signal of all zeros gives an empty list, whatever the baseline.
- The tones and an estimated baseline never have more unknowns than the fitted samples can
  determine, and the tones never take more poles than `max_poles`.
- A tone is flagged as growing exactly when its reported decay rate is negative.
- Real samples never give a negative frequency, and the step that pairs mirror images neither loses
  a pole nor uses one twice.
- There's no baseline by default, and a given one comes back exactly. Real samples never get one
  with an imaginary part.
- If you ask for an estimated baseline, the answer has one unless no sample was fitted. If the
  samples are all equal, it's their value, and there are no tones.
- The held-back samples have no say in the start, the baseline, the tones or `has_more`. As many are
  held back as you asked for, or else a tenth of all that you passed, rounded up.
- `start` is 0 unless `start_at_strike` is set, and never skips all of the samples that could be
  fitted. Starting at the strike gives exactly what you'd get by cutting the record at `start`
  yourself, and holding back as many samples.

Two more rules are checked on every call, and it's proved that no answer gets past the checks:

- A tone's numbers and an estimated baseline are finite, and no two tones have both the same
  frequency and the same decay rate. Otherwise the call fails as `out_of_range`.
- Unless `has_more` is true, `fit_error` is never larger than an empty list's. If it would be, the
  tones that cancel are left out, or all of them.

## What's only tested

All the numerical work is only tested, on signals that are made from the formula above. That
includes:

- whether the tones are the signal's own, none is missing, and rounding is told from tones
- the tones' order, `has_more`, `value_at` and the errors, including an empty list's
- an estimated baseline's value, and whether `start` is the strike
- the effect of `noise`, and which tones `max_poles` keeps
- which problem bad input is refused as, and that good input seldom fails

Mistakes do happen in the records that the tests draw, which have up to a few tones and mostly up to
a few thousand samples. White noise alone gives a tone in about 1 record of 1,000. Near the edge of
the noise, up to 1 tone in 200 is an oscillation that comes back as a plain exponential, or the
other way around. Apart from the cases above, up to 1 rounded or settling record in 100 gets a false
tone or loses a clear one, and rounding sometimes repeats a tone at slightly different rates. In
noise, an estimated baseline scatters up to 1.5 times as much as a plain least-squares fit's.

To run the proofs and all the tests, use `stet prove` and `stet test --scripts`. Each script in
test/ says which records it draws.

# Reviews

## 2027-01-08, at 6437090

I called the package from a separate program, with some 50,000 records built from known answers:
real and complex, exact, noisy and rounded, with each kind of baseline, up to a million samples. I
also tried tied strikes against exact fractions, shifting and scaling a record, extreme units, white
noise, and the limits that README.md names. Nothing panicked, and the strike followed its rule.

Below, t starts at 0, samples are 1 s apart and the options are the defaults, unless a case says
otherwise. "Counts" are samples rounded to whole numbers.

### Bugs, worst first

1. **One stray count in a quiet tail loses every tone.**
   - Input: 4,000 counts of 100 exp(-50t) (cos(2 pi 100t) + cos(2 pi 230t)), 0.001 s apart, with the
     0 at index 2,000 changed to 1.
   - Right: both tones, which are 100 steps high (rules 1 and 9). They're found without the stray
     count, or with `noise: 1`.
   - Got: no tones, a `fit_error` of 5.8 and a `check.error` of 0.
   - A quiet converter does this by itself. With white noise of 0.15 before rounding, in place of the
     stray count, 75 of 100 records gave no tones. With noise of 1 or 3, all 100 gave both. Likewise,
     10,000 counts of 500 exp(-5t) cos(2 pi 12t) + 250 exp(-10t) cos(2 pi 75t) +
     125 exp(-30t) cos(2 pi 210t) lost a mode in 91 of 100 records at 0.15, and in none at 3.
     NOTES.md warns that long runs can hide a short tone, but here less noise loses the whole signal.

2. **With `noise` at one step, as README.md advises, long ringing gives false tones.**
   - Input: n counts of 900 exp(-15t / n) cos(0.8t), with `noise: 1`.
   - Right: one tone, as without `noise` (rules 1 and 8). No sample is off by more than 0.5.
   - Got: 2 tones at n = 50,000, both at the same frequency, and 5 at 100,000. At a million it gave
     34 and `has_more`, with false amplitudes of up to 5,144. Both errors are under 0.23 each time,
     so they give no warning. Up to 20,000 samples it was right.

3. **Ringing on a level between two steps gives false tones, if no baseline is asked for.**
   - Input: 4,000 counts of 512.45 + 300 exp(-0.01t) cos(2 pi 0.075t).
   - Right: two tones, the level and the ringing (rule 8).
   - Got: a third, of 0.00043 Hz and amplitude 0.44. Both errors are under 0.17.
   - I drew levels from 500 to 501, with one tone of 100 to 400 counts that fades for 8 to 30 time
     constants. Of 1,000 records, 41 got false tones at 1,000 samples, and 51 at 4,000, where
     README.md says 1 in 100 at most. Often the ringing is listed again with a far slower decay. With
     the baseline estimated, none did.

4. **A million counts of one tone that rings down take a minute and a half.**
   - Input: a million counts of 900 exp(-0.000015t) cos(0.8t).
   - Right: about 12 s and 190 MB, by README.md. It takes 6 s unrounded, or with noise of 1 added.
   - Got: the right tone, in 83 to 93 s and 607 MB. With a fifth of the decay rate, the same caller
     takes 6 s and 215 MB.

### For the owner to decide

These follow the rules as they're written, but could hurt a user. README.md doesn't name the first
four.

- **Should an estimated baseline's strike be measured from the mean?** Take five readings of 21 and
  then 40 of 21 + 65 exp(-t / 900), 30 s apart, to one decimal, with `start_at_strike` and the
  baseline estimated. That's struck once and fades, but the quiet readings are the farthest from the
  mean. It gives start 0 and four tones, with amplitudes of up to 23,000, and both errors under 0.03.
  With the baseline given, it gives start 5 and the one tone.
- **Should a mode that fades before the first peak be lost?** Take 200 zeros and then 1,800 samples
  of 2 exp(-0.5t) sin(2 pi 2t) + exp(-50t) sin(2 pi 200t), 0.001 s apart, the latter with noise of
  0.01. `start_at_strike` gives start 321 and only the 2 Hz tone, with both errors at the noise.
  Without the zeros and the option, both are found.
- **Should the strike skip nearly all of a growing signal?** 1,000 samples of 20 + exp(t / 300) with
  noise of 0.05, none held back and the baseline estimated, give start 999, baseline 48, no tones and
  a `fit_error` of 0. Nothing is flagged as growing.
- **Should a stray count be a strike?** With the option on, 30 counts of noise of 0.25 gave a tone
  in 110 of 300 records, against 20 with it off.
- A glitch of 4 at index 50 of the ticket's beam gives start 50 and 31 tones, with errors near the
  noise. A strike among the held-back samples gives no tones, and only `check.error` shows it.
- A long noisy tail hides a tone with no warning. 2 exp(-0.05t) cos(2 pi 0.1t) in noise of 0.1 is
  found in 500 samples, and not in 20,000, where both errors are at the noise.
- Rounding that the rule can't see still gives false tones with tiny errors. 5 exp(-t) came back as 9
  tones at three digits times a calibration factor, and as 5 from a 1,999-count meter. A steady wave
  in single precision came back as 13, some of them flagged as growing.
- Forty exact oscillations of like strength give no tones in 200 samples, with `has_more` false, and
  false ones in 1,000. The errors show both.

## 2027-01-08, a second look, at 9b7b4cf

The review above found its bugs in readings with a fixed step, and the code hasn't changed since. So
I called the package from a separate program, with records built from known answers, and looked at
significant digits together with noise, flat-topped waves, exact signals that settle, glitches and
`max_poles`. The conventions are as above, and "digits" are significant digits.

Nothing panicked. I found no bug in up to 30 tones of like strength, close tones, critical damping,
tones near half of the sampling rate, or one or two noiseless tones around 0 at 3 to 15 digits.

### Bugs, worst first

1. **A little noise loses a faint tone that the quiet end shows plainly.**
   - Input: 400 samples of 5 exp(-0.2t) + 0.0003 exp(-0.005t) cos(0.9t) with white noise of
     0.000003, written to three digits.
   - Right: both tones (rule 9, and README.md's "even if only at the record's quiet end"). From index
     50 on, the faint one is about 100 steps high or more. It starts at 100 times the noise, and is
     still 16 times it at the last fitted sample.
   - Got: only the exponential, in 100 of 100 records. `fit_error` is 0.0004, which is the loud end's
     rounding, and `check.error` is under a tenth of that. Both tones are found in every record if
     it's unrounded, or has a tenth of the noise.
   - I drew 800 records of 100 to 1,000 samples and 3 to 6 digits, each with a faint tone that's five
     steps high in a tenth of the samples. With noise of 3% of its amplitude, 293 lost it. Of 800
     with no noise, 2 did. README.md says 1 in 100 at most.

2. **A short record that fades into faint noise gives false tones that are flagged as growing.**
   - Input: 40 samples of 5 exp(-0.5t) cos(0.9t) with white noise of 0.000001, written to four digits.
   - Right: one tone, and nothing growing (rules 1 and 8). Unrounded, all of 1,000 records give one
     tone, and so does the rounded record with no noise.
   - Got: 2 to 8 tones in 165 of those 1,000, and a growing one in 164. Most false tones are tiny, but
     one had amplitude 0.45, and moved the true one's from 5 to 5.56. With ten times the noise, 105
     records had a growing tone. At 100 samples of the same 20 time constants, it's down to 1 in 100.

3. **A clean clipped wave loses its harmonics.**
   - Input: 2,000 counts of 10,000 sin(2 pi 50t), 0.001 s apart, clipped at 9,000 either way. They
     run 0, 3090, 5878, 8090, 9000, 9000, 9000, 8090 and so on.
   - Right: 50, 150, 250, 350 and 450 Hz, with amplitudes 9,606, 320, 200, 80 and 6 (rule 9).
     `noise: 0` or `noise: 1` gives those. With noise of 0.3, 1 or 3 added, every record gives five.
   - Got: 50 Hz alone, with `has_more` false. Both errors are 273, so they do show it. NOTES.md lets
     runs hide what's smaller than the rounding, but these readings are rounded to 1. The unrounded
     wave loses them too, and a wave that's clipped at 8,000 doesn't.

4. **A million noisy readings of one tone, at three digits, take over two minutes.**
   - Input: a million samples of 5 exp(-0.00001t) cos(0.8t) with white noise of 0.001, written to
     three digits.
   - Right: about 12 s, by README.md. My caller took 10 s with just the noise, and 18 to 20 s with
     just the rounding.
   - Got: the right tone, in 132 to 139 s. At 100,000 samples it's 7.8 s against 1.3 s. Bug 4 above
     goes away when noise is added, and this one needs it.

5. **Ringing that settles, at three digits, gives false tones even with a baseline.**
   - Input: 4,000 samples of -47.859 + 272 exp(-0.0041t) cos(2 pi 0.056t), written to three digits,
     with the baseline estimated, or given as -47.859.
   - Right: one tone (rules 8 and 13).
   - Got: a second tone either way, of amplitude 0.018 or 0.004, flagged as growing. Both errors are
     under 0.07, where the step at rest is 0.1.
   - I drew levels from -50 to 50, with one tone of 100 to 900 that fades for 8 to 25 time constants,
     and estimated the baseline. Of 300 real records, 0, 8 and 12 got false tones at 1,000, 4,000 and
     10,000 samples. Of 300 complex ones, 6, 12 and 19 did. Estimating the baseline cures bug 3
     above, but not this.

6. **An exact signal that settles fully can get a tone from a float's own rounding.**
   - Input: 100 unrounded samples of 28.9 + 47 exp(-0.53t), with the baseline estimated.
   - Right: one tone. NOTES.md says that a tone under about 10^-12 of the strongest, or 10^-15 of the
     baseline, is taken for rounding.
   - Got: a second, at 0.5 Hz, with amplitude 7 * 10^-15. So the count is wrong, though the values
     aren't. 200 samples of 21.3 + 65 exp(-0.5t), with 21.3 given, get a second tone too. Of 1,000
     drawn records of 100 samples that ring for 35 to 100 time constants, 27 got one or two false
     tones, and none did with `noise: 0`.

### For the owner to decide

These follow the rules as they're written, but could hurt a user.

- **Should readings of two digits count as rounded?** 5 exp(-t), read 100 times 0.1 s apart and
  written to two digits, gives 16 tones, with false amplitudes of 0.44 and both errors under 0.0001.
  About half of drawn records of one tone get false ones. README.md gives the limit of three digits,
  but doesn't warn of what happens under it.
- **Should README.md warn of noise that's a share of the reading?** 200 samples of exp(-0.05t), each
  off by a random 1%, gave 11 to 32 tones in all of 40 records. In the one that I looked at, both
  errors were under 0.0001. Padding does the same: 100 noisy samples and 400 zeros gave over 30 tones.
- **Should it warn of one bad sample, with `start_at_strike` off?** Take 400 samples of
  2 exp(-0.01t) cos(0.5t) in noise of 0.01, and add 0.5 at index 20. Of 20 records, 18 gave 10 or 11
  tones. One had a false amplitude of 7.8, with errors of 0.014 and 0.012, which README.md says to
  trust.
- **Should `max_poles` treat two close modes as it does a ramp?** Take 400 exact samples of
  exp(-0.01t) (cos(0.9t) - cos(0.905t)) + 0.1 cos(2t), as two coupled resonators might give. With
  `max_poles: 4`, the steady tone comes first, and then one of the modes with amplitude 0.24 and
  phase -1.34, where the signal has 1 and 0. `has_more` and the errors do show it.

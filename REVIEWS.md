# Reviews

## 2027-01-08, at 6437090

I called the package from a separate program, with some 50,000 records built from known answers:
real and complex, exact, noisy and rounded, with each kind of baseline, up to a million samples. I
also tried tied strikes against exact fractions, shifting and scaling a record, extreme units, white
noise, and the limits that README.md names. Nothing panicked, and the strike followed its rule.

Below, t starts at 0, samples are 1 s apart and the options are the defaults, unless a case says
otherwise. "Counts" are samples rounded to whole numbers.

### Bugs, worst first

1. **One stray count in a quiet tail loses every tone.**
   - Input: 4,000 counts of 100 exp(-50t) (cos(2 pi 100t) + cos(2 pi 230t)), 0.001 s apart, with the
     0 at index 2,000 changed to 1.
   - Right: both tones, which are 100 steps high (rules 1 and 9). They're found without the stray
     count, or with `noise: 1`.
   - Got: no tones, a `fit_error` of 5.8 and a `check.error` of 0.
   - A quiet converter does this by itself. With white noise of 0.15 before rounding, in place of the
     stray count, 75 of 100 records gave no tones. With noise of 1 or 3, all 100 gave both. Likewise,
     10,000 counts of 500 exp(-5t) cos(2 pi 12t) + 250 exp(-10t) cos(2 pi 75t) +
     125 exp(-30t) cos(2 pi 210t) lost a mode in 91 of 100 records at 0.15, and in none at 3.
     NOTES.md warns that long runs can hide a short tone, but here less noise loses the whole signal.

2. **With `noise` at one step, as README.md advises, long ringing gives false tones.**
   - Input: n counts of 900 exp(-15t / n) cos(0.8t), with `noise: 1`.
   - Right: one tone, as without `noise` (rules 1 and 8). No sample is off by more than 0.5.
   - Got: 2 tones at n = 50,000, both at the same frequency, and 5 at 100,000. At a million it gave
     34 and `has_more`, with false amplitudes of up to 5,144. Both errors are under 0.23 each time,
     so they give no warning. Up to 20,000 samples it was right.

3. **Ringing on a level between two steps gives false tones, if no baseline is asked for.**
   - Input: 4,000 counts of 512.45 + 300 exp(-0.01t) cos(2 pi 0.075t).
   - Right: two tones, the level and the ringing (rule 8).
   - Got: a third, of 0.00043 Hz and amplitude 0.44. Both errors are under 0.17.
   - I drew levels from 500 to 501, with one tone of 100 to 400 counts that fades for 8 to 30 time
     constants. Of 1,000 records, 41 got false tones at 1,000 samples, and 51 at 4,000, where
     README.md says 1 in 100 at most. Often the ringing is listed again with a far slower decay. With
     the baseline estimated, none did.

4. **A million counts of one tone that rings down take a minute and a half.**
   - Input: a million counts of 900 exp(-0.000015t) cos(0.8t).
   - Right: about 12 s and 190 MB, by README.md. It takes 6 s unrounded, or with noise of 1 added.
   - Got: the right tone, in 83 to 93 s and 607 MB. With a fifth of the decay rate, the same caller
     takes 6 s and 215 MB.

### For the owner to decide

These follow the rules as they're written, but could hurt a user. README.md doesn't name the first
four.

- **Should an estimated baseline's strike be measured from the mean?** Take five readings of 21 and
  then 40 of 21 + 65 exp(-t / 900), 30 s apart, to one decimal, with `start_at_strike` and the
  baseline estimated. That's struck once and fades, but the quiet readings are the farthest from the
  mean. It gives start 0 and four tones, with amplitudes of up to 23,000, and both errors under 0.03.
  With the baseline given, it gives start 5 and the one tone.
- **Should a mode that fades before the first peak be lost?** Take 200 zeros and then 1,800 samples
  of 2 exp(-0.5t) sin(2 pi 2t) + exp(-50t) sin(2 pi 200t), 0.001 s apart, the latter with noise of
  0.01. `start_at_strike` gives start 321 and only the 2 Hz tone, with both errors at the noise.
  Without the zeros and the option, both are found.
- **Should the strike skip nearly all of a growing signal?** 1,000 samples of 20 + exp(t / 300) with
  noise of 0.05, none held back and the baseline estimated, give start 999, baseline 48, no tones and
  a `fit_error` of 0. Nothing is flagged as growing.
- **Should a stray count be a strike?** With the option on, 30 counts of noise of 0.25 gave a tone
  in 110 of 300 records, against 20 with it off.
- A glitch of 4 at index 50 of the ticket's beam gives start 50 and 31 tones, with errors near the
  noise. A strike among the held-back samples gives no tones, and only `check.error` shows it.
- A long noisy tail hides a tone with no warning. 2 exp(-0.05t) cos(2 pi 0.1t) in noise of 0.1 is
  found in 500 samples, and not in 20,000, where both errors are at the noise.
- Rounding that the rule can't see still gives false tones with tiny errors. 5 exp(-t) came back as 9
  tones at three digits times a calibration factor, and as 5 from a 1,999-count meter. A steady wave
  in single precision came back as 13, some of them flagged as growing.
- Forty exact oscillations of like strength give no tones in 200 samples, with `has_more` false, and
  false ones in 1,000. The errors show both.

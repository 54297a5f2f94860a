# Notes

## Open questions
None.

## Rules that must always hold
Rules 1 and 2 hold apart from the limits that README.md warns of.

1. The tones that I get are the ones in my signal. Neither noise nor my readings' rounding is
   reported as a tone, and rounding is judged on the readings as I passed them, with or without a
   baseline.
2. A faint tone that my readings do show is still reported.
3. A few stray counts in a quiet stretch don't cost me a tone that's many steps high.
4. A real oscillation comes back as one tone, and never as two mirror images.
5. The baseline and the tones together never have more unknowns than my samples can determine.
6. Every growing tone is flagged, and no other is.
7. A signal of all zeros gives an empty list, whatever baseline is given.
8. The check is honest: the samples that were held back have no say in the baseline or the tones,
   nor in the strike or the mean that it's measured from.
9. I never get a NaN or an infinity in a tone or a baseline. Input that makes no sense is refused.
10. The baseline is perfectly steady, and isn't a tone. It's never listed or flagged, takes none of
    `max_poles`, and isn't pulled by the tones that the limit drops. A given one comes back exactly,
    and real samples never get one with an imaginary part.
11. With an estimated baseline, adding the same amount to every sample moves the baseline by that
    amount and leaves my tones as they were, apart from rounding.
12. Starting at the strike gives the baseline, tones and errors that I'd get by cutting the record
    at the reported start myself. How many samples are held back, and what's refused as bad input
    and at which index, go by the whole record. With the option off, the start is 0.
13. Unless `has_more` is true, the tones never fit the fitted samples worse than an empty list
    would, apart from a float's rounding. With an estimated baseline, that means no worse than their
    mean.

## Other rules
- The same samples always give the same answer.
- A request with several faults is refused for the first of these: the interval, the noise, the
  baseline, a sample, and the number held back.
- If the tones that cancel are left out to keep rule 13, one of the rest needs a tenth of the
  signal's strength, or the list is empty. That's decided before `max_poles` cuts the list.
- A tone that changes by less than 1 part in 10^12 per sample has a decay rate of exactly 0.
- A real signal that alternates in sign is one tone, at half of the sampling rate.
- A spike in the first sample is a tone that falls to about 10^-16 of itself in one sample.
- A tone that grows from a start too small for a float is still listed and flagged, with amplitude
  0. It adds nothing to `value_at`, and shows in the errors. Rule 13 comes first.
- A tone under about 10^-12 of the strongest, or 10^-15 of the baseline, is taken for a float's
  rounding, even with `noise: 0`. The first floor rises with the record's length, to 10^-9 at a
  million samples. An exact signal's minute false tone, which README.md warns of, can be under both.
- Unless `noise` is given, a tone under 10^-5 of the strongest, in a signal that fades or swells,
  has to stand about 20 times above the noise. Single precision's errors look like such tones, and
  get through in about 1 record in 100, at some 10^-8 of the strongest. In rounded readings whose
  step differs between the two ends, about 5 times is enough.
- The digits rule looks at both parts of complex samples, and ignores any digits past the 14th, as
  in 4.5200000000000005.
- Unless `noise` is given, runs of equal readings are taken as a sign of rounding, and tones that
  are smaller than that rounding aren't reported. So long runs can hide a short tone elsewhere. One
  such tone is still found if it's over two steps high, stronger than the runs' own errors, and all
  that's missing.
- The fixed-step rule ends the list if the stronger tones match every reading to three quarters of a
  step, in readings that repeat in runs or cycles. It also does if rounding them would make most of
  the next tone, in noise of under 0.4 of a step. Otherwise a long enough record shows a tone under
  a step.
- Readings rest on a given baseline if `noise` isn't given, and 16 equal ones in a row, or a quarter
  of a short record and at least 5, are within half a step of it. A quiet stretch needs as many for
  its stray counts to be set aside.
- `max_poles` never splits an oscillation, and never passes over one to keep a weaker exponential.
  It ranks the tones on the samples less the baseline, so one that cancels a huge baseline comes
  first. If the tones cancel each other, it ranks each by no more than it explains alone, and fits
  the amplitudes and phases of those that it keeps again.
- Only the fitted samples decide whether a signal is all zeros, or all equal.
- With an estimated baseline, an exact ramp is one tone that decays very slowly. So is an
  exponential that grows or fades by under 3 parts in 10^8 over the whole record.
- In finding the strike, distances tie if only a float's rounding separates them, which is about
  10^-15 of the largest sample or the baseline. So 13.81 and 5.81 tie around 9.81. Real samples that
  are measured from 0 are compared exactly.
- If every sample is held back, the start is 0.
